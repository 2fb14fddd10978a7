// What can still be earned, over every way of finishing the dance.
part proofs/search

import ./ball { Ball }
import ./dances { Meeting }
import ./outcome { Outcome }
import ./remarks { Choice, Remark }
import ./standing { Effect, Goal, Standing, keeps_up }

// A remark, and the turn at which to begin it.
pub data Cue { remark: Remark, turn: Int }

spec fn Cue.is_no_later_than(self, turn: Int, remark: Remark) -> Bool {
  @turn < turn or (@turn == turn and Int(@remark) <= Int(remark))
}

pub type Prospect =
  | earned                                  // Silence from here on would do.
  | within_reach(remarks: Size, next: Cue)  // The fewest that would do, and the first of them.
  | out_of_reach

spec fn effect_at(meetings: [Meeting], remark: Remark) -> Effect {
  Effect.of(remark, meetings.first_items(remark.pieces.size))
}

// Some way of dancing these meetings earns the goal, in at most this many remarks.
spec fn can_earn(goal: Goal, standing: Standing, meetings: [Meeting], remarks: Int) -> Bool {
  decreases (meetings.size, 1)

  if remarks < 0 { return false }
  if standing.earns(goal) { return true }
  if meetings.is_empty() { return false }
  can_earn(goal, standing, meetings[1..], remarks)
    or any remark: Remark { can_earn_by(goal, standing, meetings, remarks, remark) }
}

// The same, of a way that begins with this remark at once.
spec fn can_earn_by(
  goal: Goal,
  standing: Standing,
  meetings: [Meeting],
  remarks: Int,
  remark: Remark,
) -> Bool {
  decreases (meetings.size, 0)

  not meetings.is_empty()
    and can_earn(
      goal,
      standing.after(effect_at(meetings, remark)),
      meetings[min(remark.pieces.size, meetings.size)..],
      remarks - 1,
    )
}

spec fn is_fewest(best: Size?, goal: Goal, standing: Standing, meetings: [Meeting]) -> Bool {
  every remarks: Int {
    can_earn(goal, standing, meetings, remarks) == (best is some(fewest) and fewest <= remarks)
  }
}

// Ties go to the earliest turn, and then to the lowest-numbered remark.
pub fn prospect(ball: Ball, goal: Goal) -> Prospect {
  spec now = Standing.of(ball)
  claim match result {
    :earned => now.earns(goal)
    :out_of_reach => is_fewest(none, goal, now, ball.upcoming)
    :within_reach(count, next) => count > 0
      and is_fewest(count, goal, now, ball.upcoming)
      and ball.turn() <= next.turn < ball.turn() + ball.upcoming.size
      and can_earn_by(goal, now, ball.upcoming[next.turn - ball.turn()..], count, next.remark)
  }

  claim if result is :within_reach(count, next) {
    every at in 0..ball.upcoming.size, remark: Remark {
      if can_earn_by(goal, now, ball.upcoming[at..], count, remark) {
        next.is_no_later_than(ball.turn() + at, remark)
      }
    }
  }

  standing = Standing.of(ball)
  var search = Search.new(ball.upcoming, goal)
  remarks = search.fewest(0, standing) else return :out_of_reach
  proof silence_changes_nothing(goal, standing, ball.upcoming)
  if remarks == 0 { return :earned }
  for at in 0..ball.upcoming.size {
    invariant can_earn(goal, standing, ball.upcoming[at..], remarks)
    invariant every earlier in 0..at, remark: Remark {
      not can_earn_by(goal, standing, ball.upcoming[earlier..], remarks, remark)
    }

    proof waiting_opens_no_way(goal, standing, ball.upcoming, at)
    for done, remark in Remark.all {
      invariant every tried in Remark.all[..done] {
        not can_earn_by(goal, standing, ball.upcoming[at..], remarks, tried)
      }

      if search.fewest_after(at, standing, remark) == remarks - 1 {
        return :within_reach(remarks, Cue { remark, turn: ball.turn() + at })
      }
    }
  }

  prove false  // So this panic is never reached.
  panic("a way with some remarks has a first")
}

// Here `at` counts turns from the one that's danced next.
type Search {
  goal: Goal,
  meetings: ProofOnly<List<Meeting>>,
  effects: List<List<Effect>>,  // For each turn, the effect of beginning each remark then.
  known: Map<(Size, Standing), Size?> = Map(),  // Many ways lead to the same standing.
}
  claim @effects.size == @meetings.size and every at, row in @effects {
    row.size == Remark.all.size
      and every remark: Remark { row[Int(remark)] == effect_at(@meetings[at..], remark) }
  }
  claim every key, best in @known {
    key.0 <= @meetings.size and is_fewest(best, @goal, key.1, @meetings[key.0..])
  }
  claim every method { @goal == old @goal and @meetings == old @meetings }

fn Search.new(meetings: [Meeting], goal: Goal) -> Search {
  claim result.goal == goal and result.meetings == meetings

  effects = List.filled_by(meetings.size, at => {
    Remark.all.map(remark => Effect.of(remark, meetings[at..].first_items(remark.pieces.size)))
  })

  Search { goal, meetings: proof_only(meetings), effects }
}

// Returns the fewest remarks that would earn the goal, or none if it can't be earned.
fn Search.fewest(edit self, at: Size, standing: Standing) -> Size? {
  claim is_fewest(result, @goal, standing, @meetings[min(at, @meetings.size)..])

  if standing.earns(@goal) { return 0 }
  if at >= @effects.size { return none }
  if @known.get((at, standing)) is some(best) { return best }

  var best = @fewest(at + 1, standing)
  for done, remark in Remark.all {
    invariant every remarks: Int {
      (best is some(fewest) and fewest <= remarks)
        == (can_earn(@goal, standing, @meetings[at + 1..], remarks)
          or any tried in Remark.all[..done] {
            can_earn_by(@goal, standing, @meetings[at..], remarks, tried)
          })
    }

    more = @fewest_after(at, standing, remark) else continue
    best = min(more + 1, best else more + 1)
  }

  @known[(at, standing)] = best
  best
}

// The same, once a remark that's begun at this turn has been said.
fn Search.fewest_after(edit self, at: Size, standing: Standing, remark: Remark) -> Size? {
  require at < @effects.size
  claim every remarks: Int {
    can_earn_by(@goal, standing, @meetings[at..], remarks, remark)
      == (result is some(more) and more < remarks)
  }

  @fewest(at + remark.pieces.size, standing.after(@effects[at][Int(remark)]))
}
