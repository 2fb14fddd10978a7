// The lengths at which a dance can be played.
import ./ball { Ball }
import ./dances { Dance, Programme }
import ./search { prospect }

// Every dance can be won, so one that would be too short for a perfect figure isn't offered.
pub fn shorten(dance: Dance, last_turn: Int) -> Programme? {
  claim if result is some(chosen) { chosen.dance == dance and chosen.last_turn == last_turn }
  claim (result is not none)
    == (1 <= last_turn <= dance.meetings().size
      and prospect(Ball.new(Programme { dance, last_turn }), :perfect_figure) != :out_of_reach)

  if last_turn < 1 or last_turn > dance.meetings().size { return none }
  programme = Programme { dance, last_turn }
  if prospect(Ball.new(programme), :perfect_figure) == :out_of_reach { none } else { programme }
}

// Returns the shortest length that can be played, and the full one.
pub fn shortest_and_longest(dance: Dance) -> (Int, Int) {
  most = dance.meetings().size
  var fewest = most
  while shorten(dance, fewest - 1) is not none { fewest -= 1 }
  (fewest, most)
}
