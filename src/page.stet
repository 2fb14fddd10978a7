// Lines on their way to the terminal.
import unicode/wrapping

const width = 78

pub type Page { pub readonly lines: List<Text> = [] }

pub fn Page.new() -> Page { Page {} }

pub fn Page.line(edit self, text: Str) { @lines.push(text.trim_end()) }

pub fn Page.append(edit self, take rest: Page) { @lines.append(rest.lines) }

// Leaves a blank line, unless there's one already.
pub fn Page.gap(edit self) {
  if @lines.last() != "" { @lines.push("") }
}

// Fills lines with prose. The first begins with `lead`, and the rest are indented to match.
pub fn Page.prose(edit self, text: Str, lead: Str = "") {
  indent = " ".repeat(lead.char_count())
  rows = wrapping.at_spaces(
    text.replace("\n", " "),
    F64(width - indent.size),
    word => F64(word.char_count()),
  )
  for at, row in rows { @line("{if at == 0 { lead } else { indent[..] }}{row}") }
}

pub fn Page.paragraph(edit self, text: Str, lead: Str = "") {
  @gap()
  @prose(text, lead)
}

pub fn Page.heading(edit self, title: Str) {
  @gap()
  start = "── {title} "
  @line(start + "─".repeat(max(width - start.char_count(), 0)))
}

test "prose hangs from its lead, and gaps don't pile up" {
  var page = Page.new()
  page.gap()
  page.paragraph("“word”\n".repeat(12), "> ")
  expect page.lines == ["", ">" + " “word”".repeat(11), "  “word”"]
}
