// A Word Between Figures: a conversation in the course of a country dance.
import cli
import io
import ./cast { Guest }
import ./commands { Command }
import ./console { ask, print }
import ./dances { Dance, Programme }
import ./lengths
import ./morning
import ./moves { comes_of }
import ./outcome { Outcome }
import ./page { Page }
import ./prompts
import ./session { Session }

// Clear up a misunderstanding in the course of one country dance.
data Options {
  dance: Dance = :haste,  // the dance to call, from the easiest to the hardest
  turns: Int?,            // stop the dance after turn N, if that leaves time for a perfect figure
}

Options is cli.Cli { dance as "-d --dance", turns as "--turns N" }

fn chosen_programme(options: Options) -> Programme {
  turns = options.turns else return options.dance.in_full()
  if lengths.shorten(options.dance, turns) is some(programme) { return programme }

  (fewest, most) = lengths.shortest_and_longest(options.dance)
  fail cli.invalid(
    "figures",
    "--turns has to be from {fewest} to {most} for this dance, which can't be won in fewer",
  )
}

fn play(programme: Programme) {
  // The letters come only after every turn of the programme, and no other is danced.
  claim before read_post(_, evening, _) { evening.ball.danced == programme.meetings() }

  // Their writers have caught only the remarks that still stand.
  claim before read_post(_, evening, _) { comes_of(evening.ball, evening.moves) }

  var input = io.stdin(), evening = Session.new(programme)
  print(evening.begin())
  loop {
    invariant evening.programme == programme and comes_of(evening.ball, evening.moves)

    while not evening.ball.is_over() {
      command: Command? = match ask(edit input, prompts.during_dance()) {
        :command(typed) => typed
        :not_understood => none
        :end_of_input => :quit
      }

      print(evening.answer(command))
      if command == :quit { return }
    }

    read_post(edit input, edit evening, programme.dance)
    if evening.ball.is_over() { return }  // Otherwise the player has gone back.
  }
}

// Pauses before each letter, and after the epilogue. Once the input has ended, the rest follow
// without waiting.
fn read_post(edit input: io.Reader, edit evening: Session, dance: Dance) {
  require evening.ball.is_over()
  proved require comes_of(evening.ball, evening.moves)
  claim evening.programme == (old evening).programme and comes_of(evening.ball, evening.moves)

  // The letters and the epilogue are all about the same evening.
  claim before morning.open_letter(ball, _) { ball == (old evening).ball }
  claim before morning.epilogue(_, ending) { ending == Outcome.of((old evening).ball) }

  var has_input = true
  for writer in Guest.all {
    invariant evening.ball == (old evening).ball

    if has_input {
      match pause(edit input, edit evening, prompts.before_letter(writer)) {
        :went_back | :quit => return
        :input_ended => has_input = false
        :other_line => {}
      }
    }

    print(morning.open_letter(evening.ball, writer))
  }

  print(morning.epilogue(dance, Outcome.of(evening.ball)))
  last_prompt = prompts.after_epilogue()
  while has_input and pause(edit input, edit evening, last_prompt) == :other_line {}
}

type PauseEnd = went_back | quit | input_ended | other_line

// Prompts in the morning, and does so again after each reply that leaves the dance over.
fn pause(edit input: io.Reader, edit evening: Session, prompt: Page) -> PauseEnd {
  require evening.ball.is_over()
  proved require comes_of(evening.ball, evening.moves)
  claim evening.programme == (old evening).programme and comes_of(evening.ball, evening.moves)
  claim if succeeds and result != :went_back { evening.ball == (old evening).ball }

  while evening.ball.is_over() {
    invariant if evening.ball.is_over() { evening.ball == (old evening).ball }

    match ask(edit input, prompt) {
      :command(:quit) => return :quit
      :command(command) if command.is_second_thought() => print(evening.answer(command))
      :command(_) | :not_understood => return :other_line
      :end_of_input => return :input_ended
    }
  }

  :went_back
}

fn main() -> u8 {
  programme = chosen_programme(cli.read<Options>("figures")) catch e { return cli.report(e) }
  play(programme) catch e { return io.report(2, "figures: {e}") }
  0
}
