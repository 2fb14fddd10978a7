// Printing pages, and reading what the player types.
import io
import ./commands { Command }
import ./page { Page }

pub type Typed = command(Command) | not_understood | end_of_input

pub fn print(page: Page) {
  for line in page.lines { Console.print(line) }
}

pub fn ask(edit input: io.Reader, prompt: Page) -> Typed {
  print(prompt)
  line = input.read_line() else return :end_of_input
  if commands.parse(line.utf8_lossy()) is some(command) {
    :command(command)
  } else {
    :not_understood
  }
}
