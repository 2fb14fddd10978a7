import ./dances { Dance }
import ./helpers { play_choices }
import ./outcome { Outcome }

fn is_met(goal: Goal, ball: Ball) -> Bool {
  ending = Outcome.of(ball)
  ending.suit == :proposes
    and (goal == :proposal or (ending.romance == :blessed and ending.is_rid_of_curate))
}

// Dances every way of finishing, with the guests' real Minds, and lists those that meet the goal.
fn winning_ways(ball: Ball, goal: Goal) -> List<List<Cue>> {
  if ball.is_over() {
    return if is_met(goal, ball) { [[]] } else { [] }
  }

  var silent = copy ball
  _ = silent.wait()
  var ways = winning_ways(silent, goal)
  for remark in Remark.all {
    var spoken = copy ball
    _ = spoken.say(remark)
    first: List<Cue> = [Cue { remark, turn: ball.turn() }]
    ways += winning_ways(spoken, goal).map(rest => first + rest)
  }

  ways
}

fn plain_prospect(ball: Ball, goal: Goal) -> Prospect {
  ways = winning_ways(ball, goal)
  if ways.any(way => way.is_empty()) { return :earned }
  best = ways.min_by(way => (way.size, way[0].turn, Int(way[0].remark))) else return :out_of_reach
  :within_reach(best.size, best[0])
}

// Does as the search says until `turns_left` are left, or silence would do.
fn follow(edit ball: Ball, goal: Goal, turns_left: Int = 0) -> Int {
  var said = 0
  while prospect(ball, goal) is :within_reach(_, next) {
    while ball.turn() < next.turn and ball.upcoming.size > turns_left { _ = ball.wait() }
    if ball.upcoming.size <= turns_left { break }
    _ = ball.say(next.remark)
    said += 1
  }

  while ball.upcoming.size > turns_left { _ = ball.wait() }
  said
}

test "each dance can be won from its first turn, and not by silence" {
  (dance, remarks, remark, turn) =
    each((Dance.haste, 4, Remark.secret, 1), (:aunt, 4, :vouch, 1), (:magpie, 5, :vouch, 1))
  expect prospect(Ball.new(dance.in_full()), :perfect_figure)
    == :within_reach(remarks, Cue { remark, turn })
}

test "after any one remark, following the search earns the goal in the remarks promised" {
  (dance, goal) = (each(Dance.all), each(Goal.all))
  var ball =
    play_choices(dance.in_full(), List.filled(each(0, 2, 9), none) + [some(each(Remark.all))])
  promised = prospect(ball, goal)
  said = follow(edit ball, goal)
  expect is_met(goal, ball) == (promised != :out_of_reach)
  expect said == if promised is :within_reach(remarks, _) { remarks } else { 0 }
}

test "late in a good evening, with or without a slip, the search agrees with trying every way" {
  (dance, goal) = (each(Dance.all), each(Goal.all))
  var ball = Ball.new(dance.in_full())
  _ = follow(edit ball, goal, turns_left: 8)
  if each(Remark.all.map(remark => some(remark)) + [none]) is some(slip) { _ = ball.say(slip) }
  _ = follow(edit ball, goal, turns_left: 6)
  expect prospect(ball, goal) == plain_prospect(ball, goal)
}
