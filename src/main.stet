// A Word Between Figures: a conversation in the course of a country dance.
import cli
import io
import ./commands { Command }
import ./console { ask, print }
import ./dances { Dance, Programme }
import ./lengths
import ./moves { comes_of }
import ./post { read_post }
import ./prompts
import ./session { Session }

// Clear up a misunderstanding in the course of one country dance.
data Options {
  dance: Dance = :haste,  // the dance to call, from the easiest to the hardest
  turns: Int?,            // stop the dance after turn N, if that leaves time for a perfect figure
}

Options is cli.Cli { dance as "-d --dance", turns as "--turns N" }

fn chosen_programme(options: Options) -> Programme {
  turns = options.turns else return options.dance.in_full()
  if lengths.shorten(options.dance, turns) is some(programme) { return programme }

  (fewest, most) = lengths.shortest_and_longest(options.dance)
  fail cli.invalid(
    "figures",
    "--turns has to be from {fewest} to {most} for this dance, which can't be won in fewer",
  )
}

fn play(programme: Programme) {
  // The letters come only after every turn of the programme, and no other is danced.
  claim before read_post(_, evening) { evening.ball.danced == programme.meetings() }

  // Their writers have caught only the remarks that still stand.
  claim before read_post(_, evening) { comes_of(evening.ball, evening.moves) }

  var input = io.stdin(), evening = Session.new(programme)
  prompt = prompts.during_dance()
  print(evening.begin())
  loop {
    invariant evening.programme == programme and comes_of(evening.ball, evening.moves)

    while not evening.ball.is_over() {
      command: Command? = match ask(edit input, prompt) {
        :command(typed) => typed
        :not_understood => none
        :end_of_input => :quit
      }

      print(evening.answer(command))
      if command == :quit { return }
    }

    read_post(edit input, edit evening)
    if evening.ball.is_over() { return }  // Otherwise the player has gone back.
  }
}

fn main() -> u8 {
  programme = chosen_programme(cli.read<Options>("figures")) catch e { return cli.report(e) }
  play(programme) catch e { return io.report(2, "figures: {e}") }
  0
}
