import ./ball { Ball }
import ./cast { Guest }
import ./dances { Dance, Programme }
import ./minds { Mind }
import ./remarks { Choice, Remark, Snatch }

// `pieces` has a mark for each piece: `M` if it was said to the listener, `o` if it was overheard,
// and `-` if it was missed.
pub fn snatch(listener: Guest, remark: Remark, pieces: Str) -> Snatch {
  other: Guest = if listener == :gore { :eames } else { :gore }
  said_to = pieces.bytes.map(mark => match mark {
    'M' => some(listener)
    'o' => some(other)
    else => none
  })

  Snatch { remark, said_to }
}

// Lists the marks for every way of catching some of a remark, even one that the dance cuts short.
pub fn hearings(remark: Remark) -> List<Text> {
  var found = List<Text>(), latest: List<Text> = [""]
  for _ in remark.pieces {
    latest = latest.flat_map(start => ["M", "o", "-"].map(mark => "{start}{mark}"))
    found.extend(latest)
  }

  found.filter(pieces => pieces.count("-") < pieces.size)
}

pub fn has_every_piece(remark: Remark, pieces: Str) -> Bool {
  pieces.size == remark.pieces.size and not pieces.has('-')
}

// The remarks that a guest caught, oldest first, each with its marks.
pub type Caught = List<(Remark, Str)>

pub fn mind(owner: Guest, caught: Caught) -> Mind {
  Mind.of(owner, caught.map(((remark, pieces)) => snatch(owner, remark, pieces)))
}

// What a guest may have caught already. The second changes how a declaration or a partial
// explanation is taken.
pub const histories: List<Caught> = [[], [(:deny, "MM"), (:explain, "MMM")]]

// Compares lines with a guest's rows in a file in golden/, in any order.
pub fn differences(guest: Guest, lines: [Text], file: [u8]) -> List<Text> {
  rows = file.utf8_lossy()
  approved = rows.lines().filter_map(row => row.strip_prefix("{guest.surname}, "))
  lines.filter(line => not approved.has(line)).map(line => "not approved: {line}")
    + approved.filter(row => not lines.has(row)).map(row => "never seen: {row}")
}

// Every length at which a dance can be played, including its full one.
pub const programmes: List<Programme> = [
  (Dance.haste, 18, 22),
  (:aunt, 15, 21),
  (:magpie, 19, 23),
].flat_map(((dance, fewest, most)) => {
  List.filled_by(most - fewest + 1, more => Programme { dance, last_turn: fewest + more })
})

// Dances until the choices or the turns run out.
pub fn play_choices(programme: Programme, choices: [Choice]) -> Ball {
  var ball = Ball.new(programme)
  for choice in choices {
    if ball.is_over() { break }
    if choice is some(remark) { _ = ball.say(remark) } else { _ = ball.wait() }
  }

  ball
}

pub fn wait_until(edit ball: Ball, turn: Int) {
  while ball.turn() < turn { _ = ball.wait() }
  expect ball.turn() == turn
}

// Returns the first dance, kept in silence until the start of a turn.
pub fn ball_at(turn: Int) -> Ball {
  var ball = Ball.new(Dance.haste.in_full())
  wait_until(edit ball, turn)
  ball
}

// Each remark, after the turn at which it's begun.
pub type Plan = List<(Int, Remark)>

// Plays a whole dance, beginning each remark at its turn, and otherwise keeping silent.
pub fn play(dance: Dance, plan: Plan) -> Ball {
  var ball = Ball.new(dance.in_full())
  for (turn, remark) in plan {
    wait_until(edit ball, turn)
    _ = ball.say(remark)
  }

  while not ball.is_over() { _ = ball.wait() }
  ball
}
