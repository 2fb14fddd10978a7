// The evening as a dialogue: each command gets a page in reply.
import ./ball { Ball }
import ./cast { Guest }
import ./commands { Command, Turns }
import ./dances { Programme }
import ./hints { hint }
import ./minds { is_whole }
import ./moves { Move, comes_of, made_before }
import ./murmurs { Murmurs }
import ./page { Page }
import ./reactions { Reaction, reaction }
import ./remarks { Remark, caught_by }
import ./screen
import ./story

const preview_turns = 6

pub type Session {
  pub readonly ball: Ball,
  pub readonly programme: Programme,
  pub readonly moves: List<Move> = [],  // Those that haven't been taken back.

  // This turn's murmur is remembered only once the turn is over, so that a look shows it again.
  murmurs: Murmurs = Murmurs.new(),
}
  // What has been danced and what's still previewed always make up the dance that was chosen.
  claim @ball.danced + @ball.upcoming == @programme.meetings()

pub fn Session.new(programme: Programme) -> Session {
  claim result.programme == programme
    and result.moves.is_empty()
    and comes_of(result.ball, result.moves)

  Session { ball: Ball.new(programme), programme }
}

pub fn Session.begin(self) -> Page {
  claim result.lines.ends_with(@this_turn().lines)

  var page = Page.new()
  story.introduce(edit page, @programme.dance)
  page.paragraph("You have these remarks ready. Type people to learn who is who, or help.")
  screen.list_remarks(edit page)
  page.append(@this_turn())
  page
}

// `command` is none for a line that wasn't understood.
pub fn Session.answer(edit self, command: Command?) -> Page {
  require not @ball.is_over() or command?.is_second_thought() == true

  spec goes_back = command is some(:back | :back_to(_))
  spec left = (old @ball).upcoming.size
  spec stood = old @moves

  // The moves. A remark or a wait stands until it's taken back, and nothing else changes anything.
  claim @programme == old @programme
  claim match command {
    some(:say(remark)) => @moves == stood + [Move.say(remark)]
    some(:wait(turns)) if turns <= left => @moves == stood + [Move.wait(turns)]
    some(:wait_to_end) => @moves == stood + [Move.wait(left)]
    some(:back) if not stood.is_empty() => @moves == stood[..stood.size - 1]
    some(:back_to(turn)) if turn < (old @ball).turn() => @moves == made_before(stood, turn)
    else => identical(self, old self)
  }

  // The ball. Only what stands has been danced or heard, and going back leaves some turns to dance.
  claim if comes_of(old @ball, stood) { comes_of(@ball, @moves) }
  claim if goes_back and comes_of(old @ball, stood) { @ball == old @ball or not @ball.is_over() }
  claim goes_back or takes_its_own_turns(command, old @ball, @ball)
  claim goes_back or adds_just_what_is_caught(command, old @ball, @ball)

  // The reply. If it changes anything, it ends with just what a look then shows.
  claim if command is some(:look) { result == @this_turn() }
  claim identical(self, old self) or result.lines.ends_with(@this_turn().lines)

  var page = Page.new()
  match command {
    some(:say(remark)) => @go_forward(edit page, :say(remark))
    some(:wait(turns)) if turns <= @ball.upcoming.size => @go_forward(edit page, :wait(turns))
    some(:wait(_)) =>
      page.paragraph("The dance has only {@ball.upcoming.size.with_noun("turn", "turns")} left.")
    some(:wait_to_end) => @go_forward(edit page, :wait(@ball.upcoming.size))
    some(:back) if @moves.is_empty() => page.paragraph("There is nothing to take back.")
    some(:back) => @go_back(edit page, copy @moves[..@moves.size - 1])
    some(:back_to(turn)) if turn < @ball.turn() => @go_back(edit page, made_before(@moves, turn))
    some(:back_to(turn)) => page.paragraph("You have not danced turn {turn}.")
    some(:hint) => page.paragraph(hint(@programme, @moves, :brief))
    some(:hint_more) => page.paragraph(hint(@programme, @moves, :with_next_remark))
    some(:rehearse(remark)) => screen.draw_rehearsal(edit page, @ball.rehearse(remark))
    some(:look) => page.append(@this_turn())
    some(:card) => screen.draw_card(edit page, @ball, @ball.upcoming.size)
    some(:remarks) => screen.list_remarks(edit page)
    some(:people) => story.describe_people(edit page)
    some(:help) => story.explain(edit page)
    some(:quit) => page.paragraph("You plead a headache, and send for your cloak.")
    none => page.paragraph("That is not a step that you know. Type help for those that you do.")
  }

  page
}

// Speaking and waiting take just their own turns, and a wait that's refused takes none.
spec fn takes_its_own_turns(command: Command?, before: Ball, after: Ball) -> Bool {
  left = before.upcoming.size
  after.upcoming.size == match command {
    some(:say(remark)) => max(left - remark.pieces.size, 0)
    some(:wait(turns)) if turns <= left => left - turns
    some(:wait_to_end) => 0
    else => left
  }
}

// A guest gains just what they catch of a remark, and nothing from any other command.
spec fn adds_just_what_is_caught(command: Command?, before: Ball, after: Ball) -> Bool {
  every guest: Guest {
    if command is some(:say(remark))
        and caught_by(guest, remark, before.upcoming.first_items(remark.pieces.size))
          is some(snatch) {
      after.snatches(guest) == before.snatches(guest) + [snatch]
    } else {
      after.snatches(guest) == before.snatches(guest)
    }
  }
}

// Dances a move that the player has just typed, and shows the turn that it leads to.
fn Session.go_forward(edit self, edit page: Page, move: Move) {
  @dance_move(edit page, move)
  page.append(@this_turn())
}

// Dances the evening afresh with just the moves that are kept, so the rest can leave no trace.
fn Session.go_back(edit self, edit page: Page, kept: [Move]) {
  claim @programme == old @programme and @moves == kept and comes_of(@ball, kept)
  claim page.lines.ends_with(@this_turn().lines)

  var afresh = Session.new(@programme), unseen = Page.new()
  for move in kept { afresh.dance_move(edit unseen, move) }

  self = afresh
  page.paragraph("You think better of it, and are back at turn {@ball.turn()}.")
  page.append(@this_turn())
}

// Dances and records a move, but shows no turn, since going back replays moves through this too.
fn Session.dance_move(edit self, edit page: Page, move: Move) {
  claim if comes_of(old @ball, old @moves) { comes_of(@ball, @moves) }

  // This turn's murmur was shown on arriving, so a wait mustn't show it again.
  @murmurs.remember(@ball, @ball.upcoming[0].partner())
  match move {
    :say(remark) => @say(edit page, remark)
    :wait(turns) => @wait(edit page, turns)
  }

  @moves.push(move)
}

fn Session.say(edit self, edit page: Page, remark: Remark) {
  // Each line with a star is the response of a guest who heard some of this remark.
  claim before Page.prose(_, text, lead) {
    if lead == "  * " {
      any guest: Guest {
        reaction(old @ball, (old @ball).rehearse(remark), guest) is some(seen)
          and text == response(seen)
      }
    }
  }

  before = copy @ball
  utterance = @ball.say(remark)
  screen.draw_pieces(edit page, utterance)
  page.gap()
  for seen in Guest.all.filter_map(guest => reaction(before, utterance, guest)) {
    page.prose(response(seen), "  * ")
  }
}

fn response(seen: Reaction) -> Text {
  proved require seen.snatch.said_to.size <= seen.snatch.remark.pieces.size
  claim if every piece in 0..seen.snatch.remark.pieces.size { seen.snatch.has(piece) } {
    result == "{seen.guest.title} catches it all, and {seen.gesture}."
  } else {
    result == "{seen.guest.title} catches {seen.snatch.quoted()} and {seen.gesture}."
  }

  words = if is_whole(seen.snatch) { "it all," } else { seen.snatch.quoted() }
  "{seen.guest.title} catches {words} and {seen.gesture}."
}

fn Session.wait(edit self, edit page: Page, turns: Turns) {
  require turns <= @ball.upcoming.size

  spec left = @ball.upcoming.size
  page.gap()
  for done in 0..turns {
    invariant @ball.upcoming.size == left - done

    partner = @ball.wait().partner()
    page.line("You dance with {partner.title}, and say nothing.")
    page.append(@murmurs.if_new(@ball, partner))
    @murmurs.remember(@ball, partner)
  }
}

// What's shown on arriving at a turn, and again at each look.
fn Session.this_turn(self) -> Page {
  // The floor, the murmur and the top of the card are all of the turn that's danced next.
  claim before screen.draw_floor(_, shown) { @ball.upcoming.first() == shown }
  claim before Murmurs.if_new(_, ball, guest) {
    ball == @ball and @ball.upcoming.first()?.partner() == guest
  }

  claim before screen.draw_card(_, shown, _) { shown == @ball }
  claim @ball.is_over() or (screen.draw_floor called and screen.draw_card called)

  var page = Page.new()
  meeting = @ball.upcoming.first() else {
    page.paragraph("The fiddles stop, the candles are put out, and the carriages are called.")
    return page
  }

  page.heading("Turn {@ball.turn()} of {@programme.last_turn}: {meeting.figure.title}")
  page.line("The caller: “{meeting.step.call}”")
  screen.draw_floor(edit page, meeting)
  page.gap()
  page.append(@murmurs.if_new(@ball, meeting.partner()))
  screen.draw_card(edit page, @ball, preview_turns)
  page
}
