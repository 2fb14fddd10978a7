import ./helpers { ball_at, differences, has_every_piece, hearings, histories, mind, snatch }
import ./remarks { Remark }

fn gesture(guest: Guest, turn: Int, remark: Remark) -> Text? {
  ball = ball_at(turn)
  reaction(ball, ball.rehearse(remark), guest)?.gesture
}

test "one sentence gets a different response from each part of its audience" {
  expect gesture(:eames, 2, :deny) == "bows, in case it was a compliment"
  expect gesture(:ashby, 2, :deny) == "goes white, and dances on with dreadful correctness"
  expect gesture(:fitch, 2, :deny) is none
}

test "the Captain shrinks from a declaration while he thinks you engaged" {
  expect gesture(:ashby, 4, :love) == "looks toward Mr. Dacre, and lets your hand fall"
}

test "a compliment to someone else is politely ignored" {
  expect gesture(:ashby, 4, :praise) == "affects not to have been listening"
}

// Anyone else may be far away, so the only thing of yours that they can turn to is your partner.
test "only the guest who has your hand as a sentence ends can touch you" {
  (guest, remark) = (each(Guest.all), each(Remark.all))
  var pieces = ""
  for _ in 0..each(0..remark.pieces.size) { pieces.add(each("M", "o", "-")) }
  pieces.add(each("o", "-"))
  for listener in [mind(guest, []), mind(guest, [(:deny, "MM"), (:explain, "MMM")])] {
    done = gesture_on(listener, snatch(guest, remark, pieces))
    expect done.count("your ") == done.count("your partner")
  }
}

// Any remark can be made again, and guests don't notice a repeat.
test "no gesture says that it has never been made before, or never will be again" {
  (guest, remark) = (each(Guest.all), each(Remark.all))
  only_once = ["first", "last", "once", "never", "ever", "life", "unprecedented"]
  for pieces in hearings(remark) {
    for earlier in histories {
      done = gesture_on(mind(guest, earlier), snatch(guest, remark, pieces))
      expect done.replace(",", "").words().filter(word => only_once.has(word)) == []
    }
  }
}

const approved_gestures: [u8] = embed "golden/gestures.txt"

test "however a remark is caught, the gesture is the approved one for what was concluded" {
  guest = each(Guest.all)
  var lines = List<Text>()
  for earlier in histories {
    listener = mind(guest, earlier)
    for remark in Remark.all {
      for pieces in hearings(remark) {
        caught = snatch(guest, remark, pieces)
        label = match listener.sense_of(caught) {
          some(:news(notion) | :reminder(notion)) => notion.name
          none if not has_every_piece(remark, pieces) => "scrap"
          none => "meant for another"
        }

        lines.push_unique("{label}: {gesture_on(listener, caught)}")
      }
    }
  }

  expect differences(guest, lines, approved_gestures) == []
}

test "one who knows whose letter it was doesn't take it for yours again" {
  guest = each(Guest.all)
  expect gesture_on(mind(guest, [(:explain, "ooo")]), snatch(guest, :explain, "oo-"))
    == gesture_on(mind(guest, []), snatch(guest, :explain, "ooo"))
}
