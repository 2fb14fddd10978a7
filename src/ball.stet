// The dance in progress: what's still to be danced, and what the player has said so far.
import ./cast { Guest }
import ./dances { Meeting, Programme }
import ./hearing { hears }
import ./minds { Mind }
import ./remarks { Remark, Snatch, caught_by }

// A remark, and the meetings at which its pieces were spoken.
pub data Utterance { remark: Remark, meetings: List<Meeting> }

pub fn Utterance.reaches(self, guest: Guest) -> Bool {
  @meetings.any(meeting => hears(meeting, guest))
}

pub type Ball {
  // This is the preview, and it's also where each turn is danced from. The first is this turn's.
  pub readonly upcoming: List<Meeting>,
  pub readonly danced: List<Meeting> = [],
  spoken: List<Utterance> = [],
}
  // Whatever the player does, meetings only pass from the preview to the floor, in order.
  claim every method { @danced + @upcoming == old @danced + old @upcoming }

pub fn Ball.new(programme: Programme) -> Ball {
  claim result.upcoming == programme.meetings() and result.danced.is_empty()
  claim every guest: Guest { result.snatches(guest).is_empty() }

  Ball { upcoming: programme.meetings() }
}

pub fn Ball.is_over(self) -> Bool { @upcoming.is_empty() }

// Counts from 1.
pub fn Ball.turn(self) -> Int { @danced.size + 1 }

// Dances one turn in silence, and returns its meeting.
pub fn Ball.wait(edit self) -> Meeting {
  require not @is_over()
  claim result == (old @upcoming)[0] and @upcoming == (old @upcoming)[1..]
  claim every guest: Guest { @snatches(guest) == (old self).snatches(guest) }

  meeting = @upcoming.remove(0)
  @danced.push(meeting)
  meeting
}

// Returns where the remark's pieces would fall, if it were begun now.
pub fn Ball.rehearse(self, remark: Remark) -> Utterance {
  Utterance { remark, meetings: copy @upcoming.first_items(remark.pieces.size) }
}

pub fn Ball.say(edit self, remark: Remark) -> Utterance {
  require not @is_over()

  // The sentence runs on through the previewed meetings, until it or the dance is over.
  claim result.remark == remark
  claim result.meetings.size == min(remark.pieces.size, (old @upcoming).size)
  claim result.meetings + @upcoming == old @upcoming
  claim result == (old self).rehearse(remark)

  // Each guest gains just what they caught, and one who was out of hearing gains nothing.
  claim every guest: Guest {
    if caught_by(guest, remark, result.meetings) is some(snatch) {
      @snatches(guest) == (old self).snatches(guest) + [snatch]
    } else {
      @snatches(guest) == (old self).snatches(guest)
    }
  }

  claim every guest: Guest {
    result.reaches(guest) or @snatches(guest) == (old self).snatches(guest)
  }

  utterance = @rehearse(remark)
  @upcoming.remove_range(0, utterance.meetings.size)
  @danced.extend(utterance.meetings)
  @spoken.push(utterance)
  utterance
}

// Returns all that a guest has caught, oldest first. `spoken` is private so that this is the only
// way for other modules to learn what was said earlier.
pub fn Ball.snatches(self, guest: Guest) -> List<Snatch> {
  @spoken.filter_map(utterance => caught_by(guest, utterance.remark, utterance.meetings))
}

pub fn Ball.mind(self, guest: Guest) -> Mind { Mind.of(guest, @snatches(guest)) }
