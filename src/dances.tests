test "the first dance opens with a grand chain, which brings a new partner at each turn" {
  expect Dance.haste.meetings()[..3].map(meeting => meeting.partner()) == [:crewe, :eames, :ashby]
}

test "every dance gives you each guest's hand, and ends with the honours" {
  meetings = each(Dance.all).meetings()
  for guest in Guest.all { expect meetings.any(meeting => meeting.partner() == guest) }
  expect meetings.last()?.figure == :honours
}

test "every figure is called in some dance" {
  figure = each(Figure.all)
  expect Dance.all.any(dance => dance.meetings().any(meeting => meeting.figure == figure))
}

test "a shortened dance is the start of the whole one" {
  dance = each(Dance.all)
  whole = dance.meetings()
  expect dance.in_full().meetings() == whole
  for last_turn in 1..=whole.size {
    expect Programme { dance, last_turn }.meetings() == whole.first_items(last_turn)
  }
}
