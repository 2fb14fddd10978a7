// What the player is asked before each line is read.
import ./cast { Guest }
import ./page { Page }
import ./remarks { Remark }

pub fn during_dance() -> Page {
  remarks = List.filled_by(Remark.all.size, at => "{at + 1} {Remark.all[at].name}")
  var page = question("Say {remarks.join(", ")}?")
  page.line("Or: try N, wait, back, hint, card, remarks, people, help, quit")
  page
}

pub fn before_letter(writer: Guest) -> Page {
  question("The morning brings a letter from {writer.title}. Press Enter to open it.")
}

pub fn after_epilogue() -> Page { question("Another way? Type back, back to N, hint or quit.") }

fn question(text: Str) -> Page {
  var page = Page.new()
  page.gap()
  page.line(text)
  page
}
