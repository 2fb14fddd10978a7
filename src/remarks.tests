import ./dances { Dance }

fn words(guest: Guest, remark: Remark, turn: Size) -> Text? {
  meetings = Dance.haste.meetings()
  caught_by(guest, remark, meetings[turn - 1..].first_items(remark.pieces.size))?.quoted()
}

test "in a loud grand chain, each partner gets one piece, and nobody else gets any" {
  expect words(:crewe, :explain, 1) == "“The love letter …”"
  expect words(:eames, :explain, 1) == "“… that I gave Mr. Dacre …”"
  expect words(:ashby, :explain, 1) == "“… was from Miss Bell.”"
  expect words(each(Guest.bell, :dacre, :gore, :fitch), :explain, 1) is none
}

test "one who stays within hearing catches it all" {
  expect words(:ashby, :explain, 3) == "“The love letter that I gave Mr. Dacre was from Miss Bell.”"
}

test "a missed middle leaves a gap" {
  expect words(:ashby, :secret, 15) == "“I know your secret, … to nobody.”"
}

test "what the end of the dance cuts off is never heard" {
  expect words(:ashby, :love, 22) == "“I could never love …”"
}

test "a quotation has just the pieces that were caught" {
  remark = each(Remark.all)
  spoken = each(1..=remark.pieces.size)
  var said_to = List<Guest?>()
  for _ in 0..spoken { said_to.push(each(some(Guest.gore), none)) }
  quoted = Snatch { remark, said_to }.quoted()
  for at, piece in remark.pieces {
    expect quoted.contains(piece) == (at < spoken and said_to[at] is not none)
  }

  expect quoted.contains("…") == (spoken < remark.pieces.size or said_to.has(none))
}
