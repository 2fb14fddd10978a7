// The commands that take time. A list of them, oldest first, is the whole story of an evening.
import ./ball { Ball }
import ./commands { Turns }
import ./dances { Dance }
import ./remarks { Remark }

pub type Move = say(Remark) | wait(Turns)

// The end of the dance may leave a remark fewer turns than this.
pub fn Move.turns(self) -> Turns {
  match self {
    :say(remark) => remark.pieces.size
    :wait(turns) => turns
  }
}

pub fn ball_after(dance: Dance, moves: [Move]) -> Ball {
  var ball = Ball.new(dance)
  for move in moves {
    match move {
      :say(remark) => _ = ball.say(remark)
      :wait(turns) => for _ in 0..turns { _ = ball.wait() }
    }
  }

  ball
}

// Returns the moves that still stand after going back to the start of a turn. A wait that was
// running then is cut short, and a sentence is taken back whole.
pub fn made_before(moves: [Move], turn: Turns) -> List<Move> {
  var kept = List<Move>(), left = turn - 1
  for move in moves {
    if move.turns() > left {
      if move is :wait(_) and left > 0 { kept.push(:wait(left)) }
      break
    }

    kept.push(move)
    left -= move.turns()
  }

  kept
}

test made_before {
  [:wait(3), :say(:explain), :wait(4)], 1  => []
  [:wait(3), :say(:explain), :wait(4)], 2  => [:wait(1)]
  [:wait(3), :say(:explain), :wait(4)], 4  => [:wait(3)]
  [:wait(3), :say(:explain), :wait(4)], 6  => [:wait(3)]
  [:wait(3), :say(:explain), :wait(4)], 7  => [:wait(3), :say(:explain)]
  [:wait(3), :say(:explain), :wait(4)], 10 => [:wait(3), :say(:explain), :wait(3)]
}
