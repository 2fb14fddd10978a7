// A Word Between Figures: a conversation in the course of a country dance.
import cli
import io
import ./commands { Command }
import ./dances { Dance }
import ./page { Page }
import ./session { Session }

// Clear up a misunderstanding in the course of one country dance.
data Options {
  dance: Dance = :haste,  // the dance to call, from the easiest to the hardest
}

Options is cli.Cli { dance as "-d --dance" }

fn print(page: Page) {
  for line in page.lines { Console.print(line) }
}

// The end of the input counts as quitting.
fn read_command(edit input: io.Reader) -> Command? {
  line = input.read_line() else return :quit
  commands.parse(line.utf8_lossy())
}

fn play(dance: Dance) {
  var input = io.stdin(), evening = Session.new(dance)
  print(evening.begin())
  while not evening.ball.is_over() {
    print(session.prompt())
    command = read_command(edit input)
    print(evening.answer(command))
    if command == :quit { return }
  }
}

fn main() -> u8 {
  options = cli.read<Options>("figures") catch e { return cli.report(e) }
  play(options.dance) catch e { return io.report(2, "figures: {e}") }
  0
}
