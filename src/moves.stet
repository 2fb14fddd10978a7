// The commands that take time. A list of them, oldest first, is the whole story of an evening.
import ./ball { Ball }
import ./cast { Guest }
import ./commands { TurnNumber, Turns }
import ./dances { Meeting, Programme }
import ./remarks { Remark, Snatch, caught_by }

pub type Move = say(Remark) | wait(Turns)

// The end of the dance may leave a remark fewer turns than this.
pub fn Move.turns(self) -> Turns {
  match self {
    :say(remark) => remark.pieces.size
    :wait(turns) => turns
  }
}

pub spec fn turns_of(moves: [Move]) -> Int {
  claim result >= 0

  moves.sum(move => move.turns())
}

pub spec fn caught_during(guest: Guest, meetings: [Meeting], moves: [Move]) -> [Snatch] {
  last = moves.last() else return []
  earlier = moves[..moves.size - 1]
  upcoming = meetings[min(turns_of(earlier), meetings.size)..]
  if last is :say(remark)
      and caught_by(guest, remark, upcoming.first_items(remark.pieces.size)) is some(snatch) {
    caught_during(guest, meetings, earlier) + [snatch]
  } else {
    caught_during(guest, meetings, earlier)
  }
}

// No move began after the dance was over, it has come just as far as the moves take it, and each
// guest has caught just what could be heard of them.
pub spec fn comes_of(ball: Ball, moves: [Move]) -> Bool {
  meetings = ball.danced + ball.upcoming
  (moves.is_empty() or turns_of(moves[..moves.size - 1]) < meetings.size)
    and ball.danced.size == min(turns_of(moves), meetings.size)
    and every guest: Guest {
      ball.snatches(guest) == caught_during(guest, meetings, moves)
    }
}

pub fn ball_after(programme: Programme, moves: [Move]) -> Ball {
  claim result.danced + result.upcoming == programme.meetings() and comes_of(result, moves)

  var ball = Ball.new(programme)
  for done, move in moves {
    invariant ball.danced + ball.upcoming == programme.meetings() and comes_of(ball, moves[..done])

    match move {
      :say(remark) => _ = ball.say(remark)
      :wait(turns) => for _ in 0..turns { _ = ball.wait() }
    }
  }

  ball
}

// Returns the moves that still stand after going back to the start of a turn. A wait that was
// running then is cut short, and a sentence is taken back whole.
pub fn made_before(moves: [Move], turn: TurnNumber) -> List<Move> {
  // The first moves are kept as they were, except that the last of them may be a shorter wait.
  claim result.size <= moves.size and every at, move in result {
    move == moves[at]
      or (at == result.size - 1 and move is :wait(rest) and moves[at] is :wait(all) and rest < all)
  }

  // They lead to that very turn, or else to the start of the sentence that runs into it.
  claim turns_of(result) < turn
  claim if turns_of(result) + 1 < turn <= turns_of(moves) {
    result == moves[..result.size]
      and moves.get(result.size) is some(:say(remark))
      and turn <= turns_of(result) + remark.pieces.size
  }

  var kept = List<Move>(), left = turn - 1
  for done, move in moves {
    invariant kept == moves[..done] and left == turn - 1 - turns_of(kept) and left >= 0

    if move.turns() > left {
      if move is :wait(_) and left > 0 { kept.push(:wait(left)) }
      break
    }

    kept.push(move)
    left -= move.turns()
  }

  kept
}

test made_before {
  [:wait(3), :say(:explain), :wait(4)], 1  => []
  [:wait(3), :say(:explain), :wait(4)], 2  => [:wait(1)]
  [:wait(3), :say(:explain), :wait(4)], 4  => [:wait(3)]
  [:wait(3), :say(:explain), :wait(4)], 6  => [:wait(3)]
  [:wait(3), :say(:explain), :wait(4)], 7  => [:wait(3), :say(:explain)]
  [:wait(3), :say(:explain), :wait(4)], 10 => [:wait(3), :say(:explain), :wait(3)]
}
