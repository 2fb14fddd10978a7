// What the player is told on asking for a hint.
import ./dances { Programme }
import ./moves { Move, ball_after, made_before }
import ./search { prospect }
import ./standing { Goal }

pub type Detail = brief | with_next_remark

// `moves` are those that have been made so far.
pub fn hint(programme: Programme, moves: [Move], detail: Detail) -> Text {
  // No search looks past the last turn, or stops short of it.
  claim before prospect(searched, _) { searched.danced + searched.upcoming == programme.meetings() }

  ball = ball_after(programme, moves)
  match prospect(ball, :perfect_figure) {
    :earned => "Nothing more need be said for a perfect figure."
    :within_reach(remarks, next) => {
      reach =
        "A perfect figure is within reach, in {remarks.with_noun("more remark", "more remarks")}."
      if detail == :brief { reach } else { "{reach} Begin {next.remark.name} at turn {next.turn}." }
    }
    :out_of_reach => {
      captain = if prospect(ball, :proposal) == :out_of_reach {
        "The Captain was last within reach at turn {last_chance(programme, moves, :proposal)}."
      } else {
        "The Captain is not lost."
      }

      turn = last_chance(programme, moves, :perfect_figure)
      "A perfect figure was last within reach at turn {turn}. {captain}"
    }
  }
}

// Returns the latest turn that the player can go back to, and still earn the goal.
fn last_chance(programme: Programme, moves: [Move], goal: Goal) -> Int {
  claim 1 <= result <= programme.last_turn

  for turn in reverse 1..ball_after(programme, moves).turn() {
    ball = ball_after(programme, made_before(moves, turn))
    if prospect(ball, goal) != :out_of_reach { return ball.turn() }
  }

  panic("every dance can be won from its first turn")
}
