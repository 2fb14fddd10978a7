import ./dances { Dance }
import ./remarks { Choice }

test "whatever is said, the dance goes as it was previewed" (dance: Dance, choices: List<Choice>) {
  var ball = Ball.new(dance.in_full()), met = List<Guest>()
  previewed = ball.upcoming.map(meeting => meeting.partner())
  for choice in choices {
    if ball.is_over() { break }
    meetings = if choice is some(remark) { ball.say(remark).meetings } else { [ball.wait()] }
    met += meetings.map(meeting => meeting.partner())
    expect met + ball.upcoming.map(meeting => meeting.partner()) == previewed
    expect ball.turn() == met.size + 1
  }
}

test "a sentence begun to Mr. Eames is finished to the Captain" {
  var ball = Ball.new(Dance.haste.in_full())
  _ = ball.wait()
  _ = ball.say(:deny)
  expect ball.snatches(:eames).map(snatch => snatch.quoted()) == ["“It is quite untrue that …”"]
  expect ball.snatches(:ashby).map(snatch => snatch.quoted()) == ["“… I am to marry Mr. Dacre.”"]
  expect ball.snatches(:crewe).is_empty()
}

test "the end of the dance cuts a sentence short" {
  var ball = Ball.new(each(Dance.all).in_full())
  while ball.upcoming.size > 1 { _ = ball.wait() }
  expect ball.say(:explain).meetings.size == 1
  expect ball.is_over()
}
