// The morning as a dialogue: the player opens each letter, and may still think better of the dance.
import io
import ./cast { Guest }
import ./console { ask, print }
import ./morning
import ./moves { comes_of }
import ./outcome { Outcome }
import ./page { Page }
import ./prompts
import ./session { Session }

// Pauses before each letter, and after the epilogue. Once the input has ended, the rest follow
// without waiting.
pub fn read_post(edit input: io.Reader, edit evening: Session) {
  require evening.ball.is_over()
  proved require comes_of(evening.ball, evening.moves)
  claim evening.programme == (old evening).programme and comes_of(evening.ball, evening.moves)

  // The letters and the epilogue are all about the same evening.
  claim before morning.open_letter(ball, _) { ball == (old evening).ball }
  claim before morning.epilogue(_, ending) { ending == Outcome.of((old evening).ball) }

  var has_input = true
  for writer in Guest.all {
    invariant evening.ball == (old evening).ball

    if has_input {
      match pause(edit input, edit evening, prompts.before_letter(writer)) {
        :went_back | :quit => return
        :input_ended => has_input = false
        :other_line => {}
      }
    }

    print(morning.open_letter(evening.ball, writer))
  }

  print(morning.epilogue(evening.programme.dance, Outcome.of(evening.ball)))
  last_prompt = prompts.after_epilogue()
  while has_input and pause(edit input, edit evening, last_prompt) == :other_line {}
}

type PauseEnd = went_back | quit | input_ended | other_line

// Prompts in the morning, and does so again after each reply that leaves the dance over.
fn pause(edit input: io.Reader, edit evening: Session, prompt: Page) -> PauseEnd {
  require evening.ball.is_over()
  proved require comes_of(evening.ball, evening.moves)
  claim evening.programme == (old evening).programme and comes_of(evening.ball, evening.moves)
  claim if succeeds and result != :went_back { evening.ball == (old evening).ball }

  while evening.ball.is_over() {
    invariant if evening.ball.is_over() { evening.ball == (old evening).ball }

    match ask(edit input, prompt) {
      :command(:quit) => return :quit
      :command(command) if command.is_second_thought() => print(evening.answer(command))
      :command(_) | :not_understood => return :other_line
      :end_of_input => return :input_ended
    }
  }

  :went_back
}
