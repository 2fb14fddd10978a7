// What the player can say, and how much of it each guest catches.
import ./cast { Guest }
import ./dances { Meeting }
import ./hearing { hears }

// Each piece takes one turn to say.
pub table Remark | pieces: [Str] {
  deny           | ["It is quite untrue that", "I am to marry Mr. Dacre."]
  explain        | ["The love letter", "that I gave Mr. Dacre", "was from Miss Bell."]
  love           | ["I could never love", "anyone but you."]
  beg            | ["I beg you will not", "go away and forget me."]
  vouch          | ["Only a fool would say", "Mr. Dacre is a fortune hunter."]
  praise         | ["You dance shockingly", "well."]
  secret         | ["I know your secret,", "and I shall tell it", "to nobody."]
}

// What the player does at a turn: begins a remark, or with none, keeps silent.
pub type Choice = Remark?

// As much of a remark as one guest caught. For each piece that was spoken, `said_to` has the
// player's partner at that moment, or none if this guest didn't hear it.
pub data Snatch { remark: Remark, said_to: List<Guest?> }

// `meetings` are those at which the remark's pieces are spoken, one piece at each.
pub fn caught_by(guest: Guest, remark: Remark, meetings: [Meeting]) -> Snatch? {
  claim (result is not none) == meetings.any(meeting => hears(meeting, guest))
  claim if result is some(snatch) {
    snatch.remark == remark
      and snatch.said_to.size == meetings.size
      and every at, meeting in meetings {
        if hears(meeting, guest) {
          snatch.said_to[at] == meeting.partner()
        } else {
          snatch.said_to[at] is none
        }
      }
  }

  if not meetings.any(meeting => hears(meeting, guest)) { return none }
  Snatch {
    remark,
    said_to: meetings.map(meeting => if hears(meeting, guest) {
      some(meeting.partner())
    } else {
      none
    }),
  }
}

// Returns whom a piece was said to, or none if it was missed or never spoken.
pub fn Snatch.addressee(self, piece: Size) -> Guest? {
  if piece < @said_to.size { @said_to[piece] } else { none }
}

pub fn Snatch.has(self, piece: Size) -> Bool { @addressee(piece) is not none }

// Returns the words that were caught, in quotes, with an ellipsis for each gap.
pub fn Snatch.quoted(self) -> Text {
  var parts = List<Str>()
  for at, piece in @remark.pieces {
    if @has(at) { parts.push(piece) } else if parts.last() != "…" { parts.push("…") }
  }

  "“{parts.join(" ")}”"
}
