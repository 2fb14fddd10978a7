import ./commands
import ./dances { Dance }
import ./figures { Step }
import ./floor { Floor }
import ./helpers { programmes }
import ./morning { epilogue }
import ./outcome { Outcome }
import ./prompts
import ./reading { floor_lines, printed_turns, read_card, read_floor, unwrapped }
import ./remarks { Choice, Remark }

fn new_evening(dance: Dance = :haste) -> Session { Session.new(dance.in_full()) }

// Types lines, and returns the reply to the last.
fn reply(edit evening: Session, lines: [Str]) -> Text {
  var page = Page.new()
  for line in lines { page = evening.answer(commands.parse(line)) }
  page.lines.join("\n")
}

fn turn_shown(reply: Str) -> Str {
  reply[(reply.find_bytes("── Turn ") else panic("no turn is shown"))..]
}

test "the Captain's replies follow what he has heard, and he doesn't repeat himself" {
  var evening = new_evening()
  expect reply(edit evening, ["wait 2"]).contains("Captain Ashby murmurs, “I understand that I am")
  _ = reply(edit evening, ["wait", "deny"])
  expect reply(edit evening, ["wait 4"])
    .contains("“Not engaged! But I saw you give him the letter.”")
  expect not reply(edit evening, ["wait all"]).contains("Captain Ashby murmurs")
}

// In this test, none is a line that wasn't understood.
test "only speaking and waiting take time, and no line is too wide" (
  dance: Dance,
  typed: List<Command?>,
) {
  var evening = new_evening(dance)
  expect evening.begin().lines.all(line => line.char_count() <= 80)
  for command in typed {
    if evening.ball.is_over() { break }
    turn = evening.ball.turn()
    left = evening.ball.upcoming.size
    expect evening.answer(command).lines.all(line => line.char_count() <= 80)
    if command is some(:back | :back_to(_)) {
      expect evening.ball.turn() <= turn
      continue
    }

    expect evening.ball.turn() - turn == match command {
      some(:say(remark)) => min(remark.pieces.size, left)
      some(:wait(turns)) if turns <= left => turns
      some(:wait_to_end) => left
      else => 0
    }
  }
}

test "the printed card names the partners who are then printed, turn by turn" (
  dance: Dance,
  choices: List<Choice>,
) {
  var evening = new_evening(dance), printed = List<Text>()
  card = evening.answer(:card).lines[2..].map(named_guest)
  for choice in choices {
    if evening.ball.is_over() { break }
    printed += evening.answer(if choice is some(remark) { :say(remark) } else { :wait(1) }).lines
  }

  if not evening.ball.is_over() { printed += evening.answer(:wait_to_end).lines }
  met = printed.filter(line => {
    line.starts_with("You dance with ")
      or Guest.all.any(guest => line.starts_with("  to {guest.title} "))
  })

  expect met.map(named_guest) == card
}

// Returns the first guest that a line gives by their full title.
fn named_guest(line: Str) -> Guest {
  named = Guest.all.filter(guest => line.contains(guest.title))
  named.min_by(guest => line.find_bytes(guest.title) else 0) else panic("no guest is named")
}

test "each printed floor has all eight dancers, where the printed call sends them" {
  var before = copy Floor.opening().dancers[..]
  for lines in printed_turns(each(Dance.all)) {
    dancers = read_floor(lines).map(place => place.0)
    expect dancers.size == 8 and dancers.has(:you)
    expect Guest.all.all(guest => dancers.has(:guest(guest)))

    call = floor_lines(lines)[1]
    step = Step.all.first_where(step => call == "The caller: “{step.call}”") else panic("no call")
    expect dancers == step.shift.from.map(from => before[from])
    you = dancers.find(:you) else panic("you aren't drawn")
    expect read_floor(lines)[step.hold.partner[you]].1 == :partner
    before = dancers
  }
}

test "each turn's heading, floor and card keep the promises of the opening card" {
  dance = each(Dance.all)
  var evening = new_evening(dance)
  promised = read_card(evening.answer(:card).lines)
  turns = printed_turns(dance)
  expect turns.size == promised.size
  for at, row in promised {
    expect row.turn == at + 1
    expect floor_lines(turns[at])[0].starts_with("── Turn {at + 1} of {turns.size}: {row.figure} ─")
    expect read_card(turns[at]) == promised[at..].first_items(6)
    for (dancer, marking) in read_floor(turns[at]) {
      :guest(guest) = dancer else continue
      expect (marking == :partner) == (guest == row.partner)
      expect (marking == :overhears) == row.overhearers.has(guest)
    }
  }
}

test "the card lists just those whom the help page says can overhear, from where they're drawn" {
  for lines in printed_turns(each(Dance.all)) {
    row = read_card(lines)[0]
    dancers = read_floor(lines).map(place => place.0)
    you = dancers.find(:you) else panic("you aren't drawn")
    for place, dancer in dancers {
      :guest(guest) = dancer else continue
      apart = (place % 4 - you % 4).abs() + if (place < 4) == (you < 4) { 0 } else { 1 }
      reach = match row.band[..] {
        "loud" => 0
        "gentle" => 1
        "hushed" => 4
        else => panic("not a band")
      }

      is_in_reach = apart <= if guest == :fitch { reach + 1 } else { reach }
      expect row.overhearers.has(guest) == (is_in_reach and guest != :gore and guest != row.partner)
    }
  }
}

test "the card, asked for at any turn, is the rest of the opening card" {
  var evening = new_evening(each(Dance.all))
  promised = read_card(evening.answer(:card).lines)
  for at in 0..promised.size {
    expect read_card(evening.answer(:card).lines) == promised[at..]
    _ = evening.answer(:wait(1))
  }
}

test "each remark is listed and offered by the number that says it" {
  remark = each(Remark.all)
  var evening = new_evening()
  listed = evening.answer(:remarks).lines
  line =
    listed.first_where(line => line.ends_with(remark.pieces.join(" / "))) else panic("unlisted")
  [number, name, ..] = line.words().list() else panic("no number and name")
  expect commands.parse(each(number, name)) == :say(remark)
  expect prompts.during_dance().lines[1].contains("{number} {name}")
}

test "the prompt and help offer going back and hints" {
  var evening = new_evening()
  expect prompts.during_dance().lines[2]
    == "Or: try N, wait, back, hint, card, remarks, people, help, quit"
  expect reply(edit evening, ["help"])
    .contains("\n  {each("back", "back to 7", "hint", "hint more")}  ")
}

test "help and people show their own pages" {
  var evening = new_evening()
  expect reply(edit evening, ["help"]).contains("Your [partner] always hears you.")
  expect reply(edit evening, ["people"]).contains("General Gore   Deaf since the artillery.")
}

test "back takes back one remark or wait at a time, and shows the turn as it first was" {
  var evening = new_evening()
  first = turn_shown(evening.begin().lines.join("\n"))
  second = turn_shown(reply(edit evening, ["wait"]))
  expect second.contains("Mr. Eames murmurs")
  expect reply(edit evening, ["deny", "back"])
    == "\nYou think better of it, and are back at turn 2.\n\n{second}"
  expect reply(edit evening, ["undo"])
    == "\nYou think better of it, and are back at turn 1.\n\n{first}"
  expect reply(edit evening, ["back"]) == "\nThere is nothing to take back."
}

test "back to cuts a wait short, and takes a sentence back whole" {
  var evening = new_evening()
  _ = evening.begin()
  ninth = reply(edit evening, ["wait 3", "explain", "wait 4", "back to 9"])
  expect ninth.contains("are back at turn 9.") and ninth.contains("Miss Bell murmurs")
  seventh = reply(edit evening, ["back"])
  expect seventh.contains("are back at turn 7.") and not seventh.contains("murmurs")
  expect reply(edit evening, ["back to 6"]).contains("are back at turn 4.")
  expect reply(edit evening, ["back to 4"]) == "\nYou have not danced turn 4."
  expect reply(edit evening, ["back to 99"]) == "\nYou have not danced turn 99."
  expect reply(edit evening, ["back to 2"]).contains("are back at turn 2.")
}

test "back passes over whatever took no time" {
  var evening = new_evening()
  expect reply(edit evening, ["wait 15", "explain", "try love", "wait 9", "", "x", "back"])
    .contains("are back at turn 16.")
}

test "a detour that's taken back leaves no trace in anything that's printed later" (
  dance: Dance,
  choices: List<(Choice, Choice)>,
) {
  var straight = new_evening(dance), wavering = new_evening(dance)
  expect straight.begin() == wavering.begin()
  for (detour, choice) in choices {
    if straight.ball.upcoming.size <= 6 { break }
    _ = wavering.answer(if detour is some(remark) { :say(remark) } else { :wait(6) })
    _ = wavering.answer(:back)
    command: Command = if choice is some(remark) { :say(remark) } else { :wait(1) }
    expect wavering.answer(command) == straight.answer(command)
  }

  expect wavering.answer(:wait_to_end) == straight.answer(:wait_to_end)
  expect wavering == straight
}

// In this test, none is a line that wasn't understood.
test "look shows just what you saw on arriving, and changes nothing that's printed later" (
  pick: u8,
  typed: List<Command?>,
) {
  programme = programmes[Int(pick) % programmes.size]
  var straight = Session.new(programme), looking = Session.new(programme)
  var arrival = looking.begin().lines.join("\n")
  for command in typed {
    if looking.ball.is_over() and command?.is_second_thought() != true { continue }
    turn = looking.ball.turn()
    page = looking.answer(command)
    expect page == straight.answer(command)
    if looking.ball.is_over() { continue }
    if looking.ball.turn() != turn { arrival = page.lines.join("\n") }
    for _ in 0..2 {
      expect reply(edit looking, ["look"]) == "\n{turn_shown(arrival)}"
    }
  }
}

test "a hint is one wrapped paragraph, follows going back and changes nothing" {
  var evening = new_evening(:aunt)
  _ = reply(edit evening, ["wait 2", "wait 8", "explain"])
  before = copy evening
  expect reply(edit evening, [each("hint", "hint more")])
    == "\nA perfect figure was last within reach at turn 2. The Captain was last within\n"
      + "reach at turn 11."
  expect evening == before
  expect reply(edit evening, ["back to 2", "hint"]).ends_with("in 4 more remarks.")
  expect reply(edit evening, ["hint more"]).ends_with("remarks. Begin secret at turn 2.")
}

test "after any one remark, typing what the hints say ends in a perfect figure" {
  programme = each(programmes)
  var evening = Session.new(programme)
  _ = evening.answer(:wait(min(each(1, 4, 10, 19), programme.last_turn - 1)))
  _ = evening.answer(:say(each(Remark.all)))
  loop {
    words = unwrapped(evening.answer(:hint_more).lines)
    match words.replace(".", "").words().list() {
      ["Nothing", ..] => break
      [_, _, _, "was", _, _, _, _, _, turn, ..] => {
        reached = reply(edit evening, ["back to {turn}"])
        expect reached.contains("are back at turn {turn}.")
        expect not reply(edit evening, ["hint"]).contains("was last within reach")
      }
      [_, _, _, "is", _, _, _, _, _, _, "Begin", remark, _, _, turn] => {
        while "{evening.ball.turn()}" != turn { _ = evening.answer(:wait(1)) }
        _ = reply(edit evening, [remark])
      }
      else => panic("not a hint")
    }
  }

  if not evening.ball.is_over() { _ = evening.answer(:wait_to_end) }
  expect unwrapped(epilogue(programme.dance, Outcome.of(evening.ball)).lines)
    .contains("A perfect figure.")
}

test "the card, try and wait go by a shortened dance, even after going back" {
  var whole = new_evening()
  var evening = Session.new(Programme { dance: :haste, last_turn: 18 })
  if each(false, true) { _ = reply(edit evening, ["wait all", "back"]) }
  expect read_card(evening.answer(:card).lines) == read_card(whole.answer(:card).lines)[..18]

  sixteenth = evening.answer(:wait(15)).lines
  expect floor_lines(sixteenth)[0].starts_with("── Turn 16 of 18: Cast off ─")
  expect read_card(sixteenth).map(row => row.turn) == [16, 17, 18]
  expect reply(edit evening, ["wait 4"]) == "\nThe dance has only 3 turns left."
  expect reply(edit evening, ["wait 2", "try explain"]).count("(the dance is over)") == 2
  expect reply(edit evening, ["wait all"]).ends_with("and the carriages are called.")
}
