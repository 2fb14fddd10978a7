import ./dances { Dance }
import ./helpers { hearings, histories, mind, play_choices, snatch }
import ./morning { epilogue }
import ./outcome { Outcome }
import ./reading { unwrapped }
import ./remarks { Choice }

test "each guest's part keeps up with their Mind, however two remarks are caught" {
  (history, first, second) = (each(histories), each(Remark.all), each(Remark.all))
  for earlier in hearings(first) {
    for later in hearings(second) {
      before = history + [(first, earlier[..])]
      after = before + [(second, later[..])]
      senses =
        [Guest.ashby, :crewe, :eames].map(guest => plain_sense(guest, snatch(guest, second, later)))
      expect Captain.of(mind(:ashby, before)).after(senses[0]) == Captain.of(mind(:ashby, after))
      expect Aunt.of(mind(:crewe, before)).after(senses[1]) == Aunt.of(mind(:crewe, after))
      expect Curate.of(mind(:eames, before)).after(senses[2]) == Curate.of(mind(:eames, after))
    }
  }
}

test "a standing foretells the epilogue, whatever follows a winning start" (
  choices: List<Choice>,
  remark: Remark,
) {
  start: List<Choice> = [:vouch, :explain, :deny, none, none, none, :deny]
  declared = start + List.filled(5, none) + [:love]
  var ball = play_choices(Dance.magpie.in_full(), each(start, declared) + choices)
  var standing = Standing.of(ball)
  if not ball.is_over() {
    standing = standing.after(Effect.of(remark, ball.say(remark).meetings))
  }

  expect standing == Standing.of(ball)
  told = unwrapped(epilogue(:magpie, Outcome.of(ball)).lines)
  expect standing.earns(:perfect_figure) == told.contains("A perfect figure.")
  expect standing.earns(:proposal) == told.contains("are married in June")
}
