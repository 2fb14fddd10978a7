// Reads the printed game as a player would, with no help from the code that printed it.
import ./cast { Dancer, Guest }
import ./dances { Dance }
import ./session { Session }

// Keeps silent through a dance, and returns what's printed as each turn begins.
pub fn printed_turns(dance: Dance) -> List<List<Text>> {
  var evening = Session.new(dance.in_full())
  var turns: List<List<Text>> = [evening.begin().lines]
  while evening.ball.upcoming.size > 1 { turns.push(evening.answer(:wait(1)).lines) }
  turns
}

// Joins lines with single spaces, so that it doesn't matter where they were wrapped.
pub fn unwrapped(lines: [Text]) -> Text { lines.join(" ").words().list().join(" ") }

pub data CardRow { turn: Int, figure: Text, band: Text, partner: Guest, overhearers: List<Guest> }

pub fn CardRow.is_heard_by(self, guest: Guest) -> Bool {
  guest == @partner or @overhearers.has(guest)
}

fn guest_titled(title: Str) -> Guest {
  Guest.all.first_where(guest => guest.title == title) else panic("not a guest's title")
}

fn read_row(line: Str) -> CardRow {
  partner = guest_titled(line[35..50].trim())
  others = Guest.all.filter(guest => guest != partner)
  overhearers = match line[50..] {
    "-" => []
    "everyone" => others
    "all but the General" => others.filter(guest => guest != :gore)
    names => names.split_text(", ").map(name => {
      others.first_where(guest => guest.title.ends_with(" {name}")) else panic("not a surname")
    })
  }

  CardRow {
    turn: line[..6].trim_chars(ascii_set(" >")).to_int() else panic("not a turn"),
    figure: line[8..27].trim(),
    band: line[27..35].trim(),
    partner,
    overhearers,
  }
}

// Returns the lines of the card that a reply ends with, beginning with its column headings.
pub fn card_lines(reply: [Text]) -> [Text] {
  top = reply.find("  Turn  Figure             Band    Your partner   Overhearing")
  reply[(top else panic("there's no card"))..]
}

pub fn read_card(reply: [Text]) -> List<CardRow> {
  card_lines(reply)[1..].map(row => read_row(row))
}

// Returns a turn's heading, the call, a blank line and the two lines of the floor.
pub fn floor_lines(reply: [Text]) -> [Text] {
  top = reply.find_where(line => line.starts_with("── Turn ")) else panic("no turn is shown")
  reply[top..top + 5]
}

pub type Marking = partner | overhears | unmarked

// Returns the places in the order that they're drawn.
pub fn read_floor(reply: [Text]) -> List<(Dancer, Marking)> {
  floor_lines(reply)[3..].flat_map(line => {
    line.split_text("  ").map(label => label.trim()).filter(label => label != "").map(read_label)
  })
}

fn read_label(label: Str) -> (Dancer, Marking) {
  if label == "YOU" { return (:you, :unmarked) }
  inside = label[1..label.size - 1]
  if label == "[{inside}]" { return (:guest(guest_titled(inside)), :partner) }
  if label == "({inside})" { return (:guest(guest_titled(inside)), :overhears) }
  (:guest(guest_titled(label)), :unmarked)
}
