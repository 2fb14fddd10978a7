fn reply(edit evening: Session, command: Command) -> Text {
  evening.answer(command).lines.join("\n")
}

test "the Captain's replies follow what he has heard, and he doesn't repeat himself" {
  var evening = Session.new(:haste)
  expect reply(edit evening, :wait(2)).contains("Captain Ashby murmurs, “I understand that I am")
  _ = reply(edit evening, :wait(1))
  _ = reply(edit evening, :say(:deny))
  expect reply(edit evening, :wait(4)).contains("“Not engaged! But I saw you give him the letter.”")
  expect not reply(edit evening, :wait_to_end).contains("Captain Ashby murmurs")
}

// In this test, none is a line that wasn't understood.
test "only speaking and waiting take time, and no line is too wide" (
  dance: Dance,
  typed: List<Command?>,
) {
  var evening = Session.new(dance)
  expect evening.begin().lines.all(line => line.char_count() <= 80)
  for command in typed {
    if evening.ball.is_over() { break }
    turn = evening.ball.turn()
    left = evening.ball.upcoming.size
    expect evening.answer(command).lines.all(line => line.char_count() <= 80)
    expect evening.ball.turn() - turn == match command {
      some(:say(remark)) => min(remark.pieces.size, left)
      some(:wait(turns)) if turns <= left => turns
      some(:wait_to_end) => left
      else => 0
    }
  }
}

// In a list of choices, none stands for a turn of silence.
test "the printed card names the partners who are then printed, turn by turn" (
  dance: Dance,
  choices: List<Remark?>,
) {
  var evening = Session.new(dance), printed = List<Text>()
  card = evening.answer(:card).lines[2..].map(named_guest)
  for choice in choices {
    if evening.ball.is_over() { break }
    printed += evening.answer(if choice is some(remark) { :say(remark) } else { :wait(1) }).lines
  }

  if not evening.ball.is_over() { printed += evening.answer(:wait_to_end).lines }
  met = printed.filter(line => {
    line.starts_with("You dance with ")
      or Guest.all.any(guest => line.starts_with("  to {guest.title} "))
  })

  expect met.map(named_guest) == card
}

// Returns the first guest that a line gives by their full title.
fn named_guest(line: Str) -> Guest {
  named = Guest.all.filter(guest => line.contains(guest.title))
  named.min_by(guest => line.find_bytes(guest.title) else 0) else panic("no guest is named")
}
