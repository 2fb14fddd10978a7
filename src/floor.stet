// Who stands where. The set is two facing lines of four, and its places are numbered like this:
//
//     top   0 1 2 3   bottom
//           4 5 6 7
import ./cast { Dancer, Guest }

pub type Place = Int where 0 <= it <= 7

// A shift says, for each place, where the dancer who arrives there comes from.
pub table Shift  | from: [Place; 8] {
  stand          | [0, 1, 2, 3, 4, 5, 6, 7]
  cross_over     | [4, 5, 6, 7, 0, 1, 2, 3]
  change_sides   | [1, 0, 3, 2, 5, 4, 7, 6]
  change_middles | [4, 2, 1, 7, 0, 6, 5, 3]
  first_corners  | [5, 1, 7, 3, 4, 0, 6, 2]
  second_corners | [0, 4, 2, 6, 1, 5, 3, 7]
  circle_four    | [4, 0, 6, 2, 5, 1, 7, 3]
  circle_eight   | [4, 0, 1, 2, 5, 6, 7, 3]
  cast_off       | [1, 2, 3, 0, 5, 6, 7, 4]
  middles_cross  | [0, 5, 6, 3, 4, 1, 2, 7]
  one_line_slips | [1, 2, 3, 0, 4, 5, 6, 7]
}

// A hold says, for each place, which place's dancer gives a hand to the one who stands there.
pub table Hold | partner: [Place; 8] {
  across       | [4, 5, 6, 7, 0, 1, 2, 3]
  sides        | [1, 0, 3, 2, 5, 4, 7, 6]
  middles      | [4, 2, 1, 7, 0, 6, 5, 3]
  corners      | [5, 4, 7, 6, 1, 0, 3, 2]
}

// Your partner is someone else, and has you for a partner.
claim every hold: Hold, place: Place {
  hold.partner[place] != place and hold.partner[hold.partner[place]] == place
}

pub type Floor { pub readonly dancers: [Dancer; 8] }
  // Each place holds one dancer, and each of the eight is in exactly one place.
  claim every dancer: Dancer { @dancers.count(each => each == dancer) == 1 }

pub fn Floor.opening() -> Floor {
  Floor {
    dancers: [
      :guest(:crewe),
      :you,
      :guest(:bell),
      :guest(:fitch),
      :guest(:gore),
      :guest(:eames),
      :guest(:dacre),
      :guest(:ashby),
    ],
  }
}

pub fn Floor.after(self, shift: Shift) -> Floor {
  claim every place: Place { result.dancers[place] == @dancers[shift.from[place]] }

  (was, from) = (@dancers, shift.from)
  Floor {
    dancers: [
      was[from[0]],
      was[from[1]],
      was[from[2]],
      was[from[3]],
      was[from[4]],
      was[from[5]],
      was[from[6]],
      was[from[7]],
    ],
  }
}

pub fn Floor.place_of(self, dancer: Dancer) -> Place {
  claim @dancers[result] == dancer
  claim never panics

  @dancers.find(dancer) else panic("every dancer has a place")
}

// Returns the guest who has the player's hand.
pub fn Floor.partner(self, hold: Hold) -> Guest {
  claim @dancers[hold.partner[@place_of(:you)]] == :guest(result)
  claim never panics

  :guest(guest) = @dancers[hold.partner[@place_of(:you)]] else panic("nobody partners herself")
  guest
}

// Counts the steps between two places, along the lines and across the set.
pub fn distance(a: Place, b: Place) -> Int { (a % 4 - b % 4).abs() + (a / 4 - b / 4).abs() }
