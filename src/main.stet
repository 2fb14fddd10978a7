// A Word Between Figures: a conversation in the course of a country dance.
import cli
import io
import ./ball { Ball }
import ./cast { Guest }
import ./commands { Command }
import ./dances { Dance }
import ./morning
import ./outcome { Outcome }
import ./page { Page }
import ./session { Session }

// Clear up a misunderstanding in the course of one country dance.
data Options {
  dance: Dance = :haste,  // the dance to call, from the easiest to the hardest
}

Options is cli.Cli { dance as "-d --dance" }

fn print(page: Page) {
  for line in page.lines { Console.print(line) }
}

// The end of the input counts as quitting.
fn read_command(edit input: io.Reader) -> Command? {
  line = input.read_line() else return :quit
  commands.parse(line.utf8_lossy())
}

fn play(dance: Dance) {
  // The letters come only after the whole of the chosen dance.
  claim before read_post(_, ball, _) { ball.danced == dance.meetings() }

  var input = io.stdin(), evening = Session.new(dance)
  print(evening.begin())
  while not evening.ball.is_over() {
    print(session.prompt())
    command = read_command(edit input)
    print(evening.answer(command))
    if command == :quit { return }
  }

  read_post(edit input, evening.ball, dance)
}

// Pauses before each letter. Once the input has ended, the rest follow without waiting.
fn read_post(edit input: io.Reader, ball: Ball, dance: Dance) {
  // The letters and the epilogue are all about the same evening.
  claim before morning.open_letter(evening, _) { evening == ball }
  claim before morning.epilogue(_, ending) { ending == Outcome.of(ball) }

  var has_input = true
  for writer in Guest.all {
    if has_input {
      Console.print("\nThe morning brings a letter from {writer.title}. Press Enter to open it.")
      match input.read_line() {
        some(line) => if commands.parse(line.utf8_lossy()) == :quit { return }
        none => has_input = false
      }
    }

    print(morning.open_letter(ball, writer))
  }

  print(morning.epilogue(dance, Outcome.of(ball)))
}

fn main() -> u8 {
  options = cli.read<Options>("figures") catch e { return cli.report(e) }
  play(options.dance) catch e { return io.report(2, "figures: {e}") }
  0
}
