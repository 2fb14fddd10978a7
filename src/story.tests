// Players plan by the portraits, so each test works out what a guest really does, and then looks
// for the words that say so.
import ./hearing { hears }
import ./helpers { Caught, has_every_piece, hearings, mind }
import ./minds { Mind }
import ./outcome { is_put_off, means_to_tell }
import ./remarks { Remark }

// Returns each way of catching one more remark that would leave the guest so minded.
fn ways_to(guest: Guest, earlier: Caught, is_so_minded: fn(Mind) -> Bool) -> List<(Remark, Text)> {
  var ways = List<(Remark, Text)>()
  for remark in Remark.all {
    for pieces in hearings(remark) {
      if is_so_minded(mind(guest, earlier + [(remark, pieces[..])])) { ways.push((remark, pieces)) }
    }
  }

  ways
}

test "Lady Crewe's portrait says what she takes to forgive a slight" {
  amends = ways_to(:crewe, [(:praise, "M-")], aunt => not aunt.believes(:insulted))
  expect portrait(:crewe).contains("never forgives") == amends.is_empty()
  expect portrait(:crewe).contains("only for a whole compliment")
    == (not amends.is_empty()
      and amends.all(((remark, pieces)) => remark == :praise and has_every_piece(remark, pieces)))
}

test "Mr. Eames's portrait says that a whole sentence puts him off only with a rival" {
  whole = ways_to(:eames, [], curate => is_put_off(curate) and not curate.believes(:loves_another))
    .filter(((remark, pieces)) => has_every_piece(remark, pieces))
  expect portrait(:eames).contains("never be rude in a whole sentence") == whole.is_empty()
}

test "Mrs. Fitch's portrait says what would keep her quiet" {
  favours = ways_to(:fitch, [(:explain, "ooo")], gossip => not means_to_tell(gossip))
  expect portrait(:fitch).contains("discreet for someone who had been discreet for her")
    == (not favours.is_empty() and favours.all(((remark, _)) => remark == :secret))
}

test "the Captain's portrait says what he must hear before a declaration" {
  both: Caught = [(:deny, "oo"), (:explain, "ooo")]
  pasts: List<Caught> = [[], [both[0]], [both[1]], both]
  is_moved = pasts.map(past => not ways_to(:ashby, past, his => his.believes(:loved)).is_empty())
  expect portrait(:ashby).contains("until both are answered")
    == (is_moved == [false, false, false, true])
}

test "a portrait says so if a guest hears only as your partner" {
  guest = each(Guest.all)
  meetings = Dance.all.flat_map(dance => dance.meetings())
  expect portrait(guest).contains("hears only while he has your hand")
    == meetings.all(meeting => hears(meeting, guest) == (meeting.partner() == guest))
}
