import ./ball { Ball }
import ./dances { Dance }
import ./hearing { hears }
import ./helpers { mind }
import ./remarks { Remark }

test "a letter quotes just what its writer caught" {
  expect letter(mind(:gore, [(:deny, "-M"), (:explain, "M--")])) == [
    "Madam. Report on last night's action.",
    "“… I am to marry Mr. Dacre.” Marrying the baker, eh? Sound man. Good loaf.",
    "“The love letter …” Remainder of message lost. Messenger presumed shot.",
    "No casualties. Am sending a brace of pheasants.",
    "Gore",
  ]
}

test "one who caught nothing quotes nothing" {
  expect not letter(mind(each(Guest.all), [])).join(" ").contains("“")
}

test "the letters tell what their writers resolved" {
  expect letter(mind(:crewe, [(:explain, "ooo")])).join(" ").contains("Caithness")
  expect letter(mind(:crewe, [(:explain, "ooo"), (:vouch, "oo")])).join(" ").contains("He may have")
  expect letter(mind(:fitch, [(:explain, "ooo")])).join(" ").contains("such a thing to tell")
  expect letter(mind(:fitch, [(:explain, "ooo"), (:secret, "MMM")]))
    .join(" ")
    .contains("not breathe")
  expect letter(mind(:eames, [])).join(" ").contains("nine heads")
  expect letter(mind(:eames, [(:beg, "-M")])).join(" ").contains("Misses Pratt")
}

// In a list of choices, none stands for a turn of silence.
test "a letter is the same as if all that its writer couldn't hear had been left unsaid" (
  dance: Dance,
  choices: List<Remark?>,
  writer: Guest,
) {
  var ball = Ball.new(dance), quieter = Ball.new(dance)
  for choice in choices {
    if ball.is_over() { break }
    if choice is some(remark) {
      if ball.say(remark).meetings.any(meeting => hears(meeting, writer)) {
        _ = quieter.say(remark)
      }
    } else {
      _ = ball.wait()
    }

    while quieter.turn() < ball.turn() { _ = quieter.wait() }
  }

  expect letter(ball.mind(writer)) == letter(quieter.mind(writer))
}
