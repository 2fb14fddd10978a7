// The floor, the dance card and the list of remarks, as the player sees them.
import ./ball { Ball, Utterance }
import ./cast { Dancer, Guest }
import ./dances { Meeting }
import ./hearing { hears, overhearers }
import ./page { Page }
import ./remarks { Remark, caught_by }

fn label(meeting: Meeting, dancer: Dancer) -> Text {
  // Everyone who can hear is marked, and nobody else is.
  claim if dancer is :guest(guest) {
    result.starts_with("[") == (guest == meeting.partner())
      and result.starts_with(" ") == not hears(meeting, guest)
  }

  :guest(guest) = dancer else return " YOU"
  if guest == meeting.partner() { return "[{guest.title}]" }
  if hears(meeting, guest) { "({guest.title})" } else { " {guest.title}" }
}

pub fn draw_floor(edit page: Page, meeting: Meeting) {
  page.gap()
  for line in meeting.floor.dancers.chunks(4) {
    page.line("    " + line.map(dancer => label(meeting, dancer).pad_end(18)).join(""))
  }
}

spec fn overhears(meeting: Meeting, guest: Guest) -> Bool {
  hears(meeting, guest) and guest != meeting.partner()
}

fn audience(meeting: Meeting) -> Text {
  // The card promises privacy just when nobody overhears.
  claim (result == "-") == every guest: Guest { not overhears(meeting, guest) }

  // Otherwise it says exactly who does.
  claim match result[..] {
    "-" => true
    "everyone" => every guest: Guest { hears(meeting, guest) }
    "all but the General" => every guest: Guest { hears(meeting, guest) == (guest != :gore) }
    else => result == overhearers(meeting).map(guest => guest.surname).join(", ")
  }

  others = overhearers(meeting)
  if others.is_empty() { return "-" }
  if others.size == Guest.all.size - 1 { return "everyone" }
  if others.size == Guest.all.size - 2 and not hears(meeting, :gore) {
    return "all but the General"
  }

  others.map(guest => guest.surname).join(", ")
}

fn card_row(turn: Str, figure: Str, music: Str, partner: Str, others: Str) -> Text {
  "{turn.pad_start(6)}  {figure.pad_end(19)}{music.pad_end(8)}{partner.pad_end(15)}{others}"
}

// Previews at most `count` turns, beginning with this one.
pub fn draw_card(edit page: Page, ball: Ball, count: Size) {
  spec shown = ball.upcoming.first_items(count)

  // The page ends with a row for each of those turns, in order.
  claim page.lines.size > shown.size and every ahead, meeting in shown {
    page.lines[page.lines.size - shown.size + ahead]
      == preview_row(ball.turn(), ahead, meeting).trim_end()
  }

  page.gap()
  page.line(card_row("Turn", "Figure", "Band", "Your partner", "Overhearing"))
  for ahead, meeting in ball.upcoming.first_items(count) {
    page.line(preview_row(ball.turn(), ahead, meeting))
  }
}

fn preview_row(this_turn: Int, ahead: Size, meeting: Meeting) -> Text {
  claim before card_row(_, _, _, partner, others) {
    partner == meeting.partner().title and others == audience(meeting)
  }

  turn = "{if ahead == 0 { "> " } else { "" }}{this_turn + ahead}"
  card_row(
    turn,
    meeting.figure.title,
    meeting.music.name,
    meeting.partner().title,
    audience(meeting),
  )
}

pub fn list_remarks(edit page: Page) {
  page.gap()
  for at, remark in Remark.all {
    page.line("  {at + 1} {remark.name.pad_end(8)} {remark.pieces.join(" / ")}")
  }
}

// Shows each piece beside the partner who gets it.
pub fn draw_pieces(edit page: Page, utterance: Utterance) {
  page.gap()
  for at, piece in utterance.remark.pieces {
    to = if utterance.meetings.get(at) is some(meeting) {
      "to {meeting.partner().title}"
    } else {
      "(the dance is over)"
    }

    page.line("  {to.pad_end(20)} “{piece}”")
  }
}

// Shows who would catch what, but not what they would make of it.
pub fn draw_rehearsal(edit page: Page, utterance: Utterance) {
  page.paragraph("If you began now:")
  draw_pieces(edit page, utterance)
  page.gap()
  for guest in Guest.all {
    if caught_by(guest, utterance.remark, utterance.meetings) is some(snatch) {
      page.prose(snatch.quoted(), "  {guest.title} would catch ")
    }
  }
}
