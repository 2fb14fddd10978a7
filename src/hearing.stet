// Who hears the player at a meeting.
import ./cast { Guest }
import ./dances { Meeting, Music }
import ./floor { distance }

// How many places a voice carries. No two places are more than four apart.
table reach(music: Music) -> Int {
  :loud   => 0
  :gentle => 1
  :hushed => 4
}

// The rule as the help page gives it, by each dancer's line and position along it.
spec fn is_within_hearing(meeting: Meeting, guest: Guest) -> Bool {
  you = meeting.floor.place_of(:you)
  them = meeting.floor.place_of(:guest(guest))
  along = (you % 4 - them % 4).abs()
  apart = if (you < 4) == (them < 4) { along } else { along + 1 }
  if guest == meeting.partner() { return true }
  if guest == :gore { return false }
  match meeting.music {
    :loud => guest == :fitch and apart == 1
    :gentle => apart == 1 or (guest == :fitch and apart == 2)
    :hushed => true
  }
}

pub fn hears(meeting: Meeting, guest: Guest) -> Bool {
  claim result == is_within_hearing(meeting, guest)

  if guest == meeting.partner() { return true }
  apart = distance(meeting.floor.place_of(:you), meeting.floor.place_of(:guest(guest)))
  match guest.ears {
    :deaf => false
    :ordinary => apart <= reach(meeting.music)
    :sharp => apart <= reach(meeting.music) + 1
  }
}

// Lists those who hear, other than the partner.
pub fn overhearers(meeting: Meeting) -> List<Guest> {
  claim every guest: Guest {
    result.has(guest) == (hears(meeting, guest) and guest != meeting.partner())
  }

  Guest.all.filter(guest => guest != meeting.partner() and hears(meeting, guest))
}
