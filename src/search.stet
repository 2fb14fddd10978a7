// What can still be earned, over every way of finishing the dance.
import ./ball { Ball }
import ./dances { Meeting }
import ./remarks { Remark }
import ./standing { Effect, Goal, Standing }

// A remark, and the turn at which to begin it.
pub data Cue { remark: Remark, turn: Int }

pub type Prospect =
  | earned                                  // Silence from here on would do.
  | within_reach(remarks: Size, next: Cue)  // The fewest that would do, and the first of them.
  | out_of_reach

// Ties go to the earliest turn, and then to the lowest-numbered remark.
pub fn prospect(ball: Ball, goal: Goal) -> Prospect {
  standing = Standing.of(ball)
  var search = Search.new(ball.upcoming, goal)
  remarks = search.fewest(0, standing) else return :out_of_reach
  if remarks == 0 { return :earned }
  for at in 0..ball.upcoming.size {
    for remark in Remark.all {
      if search.fewest_after(at, standing, remark) == remarks - 1 {
        return :within_reach(remarks, Cue { remark, turn: ball.turn() + at })
      }
    }
  }

  panic("a way with some remarks has a first")
}

// Here `at` counts turns from the one that's danced next.
type Search {
  goal: Goal,
  effects: List<List<Effect>>,  // For each turn, the effect of beginning each remark then.
  known: Map<(Size, Standing), Size?> = Map(),  // Many ways lead to the same standing.
}

fn Search.new(meetings: [Meeting], goal: Goal) -> Search {
  effects = List.filled_by(meetings.size, at => {
    Remark.all.map(remark => Effect.of(remark, meetings[at..].first_items(remark.pieces.size)))
  })

  Search { goal, effects }
}

// Returns the fewest remarks that would earn the goal, or none if it can't be earned.
fn Search.fewest(edit self, at: Size, standing: Standing) -> Size? {
  if standing.earns(@goal) { return 0 }
  if at >= @effects.size { return none }
  if @known.get((at, standing)) is some(best) { return best }

  var best = @fewest(at + 1, standing)
  for remark in Remark.all {
    more = @fewest_after(at, standing, remark) else continue
    best = min(more + 1, best else more + 1)
  }

  @known[(at, standing)] = best
  best
}

// The same, once a remark that's begun at this turn has been said.
fn Search.fewest_after(edit self, at: Size, standing: Standing, remark: Remark) -> Size? {
  @fewest(at + remark.pieces.size, standing.after(@effects[at][Int(remark)]))
}
