// A plain version of the evening, which says what each reply should be. It has no Ball: who hears
// each turn is read from the card that the game prints when the player keeps silent. It borrows the
// guests' lines, their way of thinking and the search for hints, which have their own tests.
import ./cast { Guest }
import ./dances { Dance, Programme }
import ./helpers { play_choices }
import ./letters { letter }
import ./minds { Mind }
import ./morning { epilogue }
import ./murmurs { murmur }
import ./outcome { Outcome, is_put_off, romance, shuns_you, suit }
import ./prompts
import ./reactions { gesture_on }
import ./reading { CardRow, card_lines, floor_lines, printed_turns, read_card, unwrapped }
import ./remarks { Choice, Remark, Snatch }
import ./search { Prospect, prospect }
import ./standing { Goal }

pub type ShortWait = Int where 1 <= it <= 4

pub type Turn = Int where 1 <= it <= 25

pub type Action =
  | say(Remark)
  | rehearse(Remark)
  | wait(ShortWait)
  | wait_to_end
  | back
  | back_to(Turn)
  | hint
  | hint_more
  | look
  | mistype

pub fn Action.typed(self) -> Text {
  match self {
    :say(remark) => remark.name
    :rehearse(remark) => "try {remark.name}"
    :wait(turns) => "wait {turns}"
    :wait_to_end => "wait all"
    :back => "back"
    :back_to(turn) => "back to {turn}"
    :hint => "hint"
    :hint_more => "hint more"
    :look => ""
    :mistype => "wiat"
  }
}

const silent_turns = Dance.all.map(dance => printed_turns(dance))

// How things stood on arriving at a turn, before its murmur.
data Arrival {
  turns_danced: Int,
  choices: List<Choice>,
  caught: List<(Guest, Snatch)>,
  last_murmurs: Map<Guest, Text>,
}

pub type Model {
  programme: Programme,
  card: List<CardRow>,
  turns_danced: Int = 0,
  choices: List<Choice> = [],
  caught: List<(Guest, Snatch)> = [],
  last_murmurs: Map<Guest, Text> = Map(),
  arrivals: List<Arrival> = [],  // One for each turn so far that no sentence ran into.
  beginnings: List<Int> = [],    // The turn at which each remark or wait that still stands began.
  turn_shown: List<Text> = [],   // What was printed on arriving at this turn.
  letters_opened: Int = 0,
}

pub fn Model.new(programme: Programme) -> Model {
  whole_card = silent_turns[Int(programme.dance)].map(lines => read_card(lines)[0])
  var model = Model { programme, card: copy whole_card[..programme.last_turn] }
  model.arrive()
  _ = model.turn()
  model
}

pub fn Model.is_over(self) -> Bool { @turns_danced == @card.size }

pub fn Model.has_read_all(self) -> Bool { @letters_opened == Guest.all.size }

pub fn Model.prompt(self) -> List<Text> {
  if not @is_over() { return prompts.during_dance().lines }
  writer =
    Guest.all.get(@letters_opened) else return ["Another way? Type back, back to N, hint or quit."]

  ["The morning brings a letter from {writer.title}. Press Enter to open it."]
}

pub fn Model.reply(edit self, action: Action) -> List<Text> {
  if @is_over() and action is not :back | :back_to(_) | :hint | :hint_more {
    return if @has_read_all() { [] } else { @open_letter() }
  }

  left = @card.size - @turns_danced
  match action {
    :say(remark) => @say(remark)
    :rehearse(remark) => @rehearse(remark)
    :wait(turns) if turns <= left => @wait(turns)
    :wait(_) => ["The dance has only {left} {if left == 1 { "turn" } else { "turns" }} left."]
    :wait_to_end => @wait(left)
    :back if @beginnings.last() is some(turn) => @go_back(turn)
    :back => ["There is nothing to take back."]
    :back_to(turn) if turn <= @turns_danced => @go_back(turn)
    :back_to(turn) => ["You have not danced turn {turn}."]
    :hint | :hint_more => [@hint(action == :hint_more)]
    :look => @turn_shown
    :mistype => ["That is not a step that you know. Type help for those that you do."]
  }
}

fn Model.open_letter(edit self) -> List<Text> {
  writer = Guest.all[@letters_opened]
  @letters_opened += 1
  var lines: List<Text> = ["From {writer.title}"]
  lines += letter(@mind(writer))
  if not @has_read_all() { return lines }

  ending = Outcome {
    suit: suit(@mind(:ashby)),
    romance: romance(@mind(:crewe), @mind(:fitch)),
    is_rid_of_curate: is_put_off(@mind(:eames)),
    is_go_between: not shuns_you(@mind(:dacre)),
    is_dacre_bound: unwrapped(letter(@mind(:dacre))).contains("I am bound in honour"),
  }

  lines + epilogue(@programme.dance, ending).lines
}

fn Model.mind(self, guest: Guest) -> Mind {
  Mind.of(guest, @caught.filter(entry => entry.0 == guest).map(entry => entry.1))
}

fn Model.rows_for(self, remark: Remark) -> List<CardRow> {
  copy @card[@turns_danced..].first_items(remark.pieces.size)
}

fn pieces(remark: Remark, rows: [CardRow]) -> List<Text> {
  List.filled_by(remark.pieces.size, at => {
    to = if at < rows.size { "to {rows[at].partner.title}" } else { "(the dance is over)" }
    "{to} “{remark.pieces[at]}”"
  })
}

fn quote(remark: Remark, rows: [CardRow], guest: Guest) -> Text {
  var parts = List.filled_by(remark.pieces.size, at => {
    if at < rows.size and rows[at].is_heard_by(guest) { remark.pieces[at] } else { "…" }
  })

  parts.dedup()
  "“{parts.join(" ")}”"
}

fn hearers(rows: [CardRow]) -> List<Guest> {
  Guest.all.filter(guest => rows.any(row => row.is_heard_by(guest)))
}

fn Model.rehearse(self, remark: Remark) -> List<Text> {
  rows = @rows_for(remark)
  var lines: List<Text> = ["If you began now:"]
  lines += pieces(remark, rows)
  lines + hearers(rows).map(guest => "{guest.title} would catch {quote(remark, rows, guest)}")
}

fn Model.say(edit self, remark: Remark) -> List<Text> {
  rows = @rows_for(remark)
  var lines = pieces(remark, rows)
  @beginnings.push(@turns_danced + 1)
  for guest in hearers(rows) {
    said_to = rows.map(row => if row.is_heard_by(guest) { some(row.partner) } else { none })
    snatch = Snatch { remark, said_to }
    quoted = quote(remark, rows, guest)
    words = if quoted.contains("…") { quoted } else { "it all," }
    lines.push("* {guest.title} catches {words} and {gesture_on(@mind(guest), snatch)}.")
    @caught.push((guest, snatch))
  }

  @turns_danced += rows.size
  @choices.push(remark)
  @arrive()
  lines + @turn()
}

fn Model.wait(edit self, turns: Int) -> List<Text> {
  var lines = List<Text>()
  @beginnings.push(@turns_danced + 1)
  for _ in 0..turns {
    lines.push("You dance with {@card[@turns_danced].partner.title}, and say nothing.")
    lines += @murmur()
    @turns_danced += 1
    @choices.push(none)
    @arrive()
  }

  lines + @turn()
}

fn Model.arrive(edit self) {
  @arrivals.push(Arrival {
    turns_danced: @turns_danced,
    choices: @choices,
    caught: @caught,
    last_murmurs: @last_murmurs,
  })
}

fn Model.go_back(edit self, turn: Int) -> List<Text> {
  @arrivals.retain(arrival => arrival.turns_danced < turn)
  reached = @arrivals[@arrivals.size - 1]
  @turns_danced = reached.turns_danced
  @letters_opened = 0
  @choices = reached.choices
  @caught = reached.caught
  @last_murmurs = reached.last_murmurs
  @beginnings.retain(began => began <= reached.turns_danced)
  lines: List<Text> = ["You think better of it, and are back at turn {@turns_danced + 1}."]
  lines + @turn()
}

fn Model.prospect(self, choices: [Choice], goal: Goal) -> Prospect {
  prospect(play_choices(@programme, choices), goal)
}

fn Model.last_within_reach(self, goal: Goal) -> Int {
  hopeful = @arrivals.last_where(arrival => @prospect(arrival.choices, goal) != :out_of_reach)
  (hopeful else panic("it never was")).turns_danced + 1
}

fn Model.hint(self, says_more: Bool) -> Text {
  perfect = @prospect(@choices, :perfect_figure)
  if perfect == :earned { return "Nothing more need be said for a perfect figure." }
  if perfect is :within_reach(count, next) {
    noun = if count == 1 { "remark" } else { "remarks" }
    more = if says_more { " Begin {next.remark.name} at turn {next.turn}." } else { "" }
    return "A perfect figure is within reach, in {count} more {noun}.{more}"
  }

  lost = "A perfect figure was last within reach at turn {@last_within_reach(:perfect_figure)}."
  if @prospect(@choices, :proposal) != :out_of_reach { return "{lost} The Captain is not lost." }
  "{lost} The Captain was last within reach at turn {@last_within_reach(:proposal)}."
}

// Whatever has been said, a turn has the floor and the card that it would have had in silence,
// in the whole dance, except that the heading and the card stop at the last turn.
fn Model.turn(edit self) -> List<Text> {
  if @is_over() {
    return ["The fiddles stop, the candles are put out, and the carriages are called."]
  }

  whole = silent_turns[Int(@programme.dance)]
  in_silence = whole[@turns_danced]
  floor =
    floor_lines(in_silence).map(line => line.replace(" of {whole.size}:", " of {@card.size}:"))
  @turn_shown =
    floor + @murmur() + card_lines(in_silence).first_items(1 + @card.size - @turns_danced)
  @turn_shown
}

fn Model.murmur(edit self) -> List<Text> {
  partner = @card[@turns_danced].partner
  words: Text = murmur(@mind(partner))
  if @last_murmurs.get(partner) == words { return [] }
  @last_murmurs[partner] = words
  ["{partner.title} murmurs, “{words}”"]
}
