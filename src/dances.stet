// The dances that can be called, and the meetings that each one brings about.
import ./cast { Guest }
import ./figures { Figure, Step }
import ./floor { Floor }

pub type Music = loud | gentle | hushed

pub table Dance | title: Str {
  haste         | "Haste to the Wedding"
  aunt          | "My Lady's Displeasure"
  magpie        | "The Magpie"
}

// Each of these is a puzzle, and a changed figure moves everyone for the rest of the dance.
fn Dance.figures(self) -> List<(Figure, Music)> {
  match self {
    :haste => [
      (:grand_chain, :loud),
      (:thread_the_needle, :gentle),
      (:corners, :loud),
      (:great_ring, :gentle),
      (:arming, :gentle),
      (:corners, :gentle),
      (:cast_off, :loud),
      (:hands_four, :gentle),
      (:grand_chain, :hushed),
      (:honours, :hushed),
    ]
    :aunt => [
      (:arming, :loud),
      (:great_ring, :loud),
      (:thread_the_needle, :hushed),
      (:set_and_turn, :gentle),
      (:thread_the_needle, :gentle),
      (:hands_four, :loud),
      (:cast_off, :gentle),
      (:corners, :gentle),
      (:grand_chain, :gentle),
      (:honours, :hushed),
    ]
    :magpie => [
      (:great_ring, :gentle),
      (:hands_four, :hushed),
      (:grand_chain, :gentle),
      (:hands_four, :gentle),
      (:thread_the_needle, :gentle),
      (:cast_off, :loud),
      (:rights_and_lefts, :loud),
      (:grand_chain, :gentle),
      (:corners, :loud),
      (:honours, :hushed),
    ]
  }
}

// One turn of the dance. `floor` is where everyone stands once the step's shift is made.
pub data Meeting { figure: Figure, step: Step, music: Music, floor: Floor }

pub fn Meeting.partner(self) -> Guest { @floor.partner(@step.hold) }

spec fn follows_the_calls(meetings: [Meeting]) -> Bool {
  every at, meeting in meetings {
    meeting.floor
      == (if at == 0 { Floor.opening() } else { meetings[at - 1].floor }).after(meeting.step.shift)
  }
}

pub fn Dance.meetings(self) -> List<Meeting> {
  // Nobody moves except as the caller says.
  claim follows_the_calls(result)

  var meetings = List<Meeting>()
  for (figure, music) in @figures() {
    invariant follows_the_calls(meetings)

    for step in figure.steps {
      before = meetings.last()?.floor else Floor.opening()
      meetings.push(Meeting { figure, step, music, floor: before.after(step.shift) })
    }
  }

  meetings
}

// A dance, and the turn after which the fiddles stop.
pub data Programme { dance: Dance, last_turn: Int } where 1 <= last_turn <= dance.meetings().size

pub fn Dance.in_full(self) -> Programme {
  claim result.dance == self and result.meetings() == @meetings()

  Programme { dance: self, last_turn: @meetings().size }
}

pub fn Programme.meetings(self) -> List<Meeting> {
  // Up to its last turn it's the same dance, and there's no turn after that.
  claim result.size == @last_turn
  claim every at, meeting in result { meeting == @dance.meetings()[at] }

  copy @dance.meetings()[..@last_turn]
}
