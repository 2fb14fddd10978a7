// How the player stands with the three guests on whom a perfect figure depends. Their Minds can be
// in too many states to search, so this keeps only what bears on the verdict, now or later.
import ./ball { Ball }
import ./cast { Guest }
import ./dances { Meeting }
import ./minds { Mind, Notion, plain_sense }
import ./outcome { Outcome, feels_rebuffed }
import ./remarks { Remark, Snatch, caught_by }

pub type Goal = perfect_figure | proposal

pub spec fn Goal.is_met_by(self, ending: Outcome) -> Bool {
  ending.suit == :proposes
    and (self == :proposal or (ending.romance == :blessed and ending.is_rid_of_curate))
}

data Captain { thinks_you_free: Bool, knows_secret: Bool, feels_loved: Bool, is_rebuffed: Bool }

fn Captain.of(mind: Mind) -> Captain {
  Captain {
    thinks_you_free: mind.believes(:free),
    knows_secret: mind.believes(:bells_letter),
    feels_loved: mind.believes(:loved),
    is_rebuffed: feels_rebuffed(mind),
  }
}

fn Captain.after(self, notion: Notion?) -> Captain {
  match notion else return self {
    :free | :engaged => Captain { ..self, thinks_you_free: notion == :free }
    :bells_letter => Captain { ..self, knows_secret: true }
    :loved => Captain {
      ..self,
      feels_loved: @thinks_you_free and @knows_secret,
      is_rebuffed: false,
    }
    :loves_another | :loves_nobody | :spurned => Captain {
      ..self,
      feels_loved: false,
      is_rebuffed: true,
    }
    :asked_to_stay | :dismissed => Captain { ..self, is_rebuffed: notion == :dismissed }
    else => self
  }
}

fn Captain.proposes(self) -> Bool {
  @thinks_you_free and @knows_secret and @feels_loved and not @is_rebuffed
}

data Aunt { knows_secret: Bool, is_persuaded: Bool, is_insulted: Bool, is_threatened: Bool }

fn Aunt.of(mind: Mind) -> Aunt {
  Aunt {
    knows_secret: mind.believes(:bells_letter),
    is_persuaded: mind.believes(:dacre_worthy),
    is_insulted: mind.believes(:insulted),
    is_threatened: mind.believes(:threatened),
  }
}

fn Aunt.after(self, notion: Notion?) -> Aunt {
  match notion else return self {
    :bells_letter => Aunt { ..self, knows_secret: true }
    :dacre_worthy | :dacre_mercenary => Aunt { ..self, is_persuaded: notion == :dacre_worthy }
    :praised | :insulted => Aunt { ..self, is_insulted: notion == :insulted }
    :secret_kept | :threatened => Aunt { ..self, is_threatened: notion == :threatened }
    else => self
  }
}

fn Aunt.blesses(self) -> Bool {
  @knows_secret and (@is_threatened or (@is_persuaded and not @is_insulted))
}

// Each of these puts him off, and each can be undone by itself.
data Curate {
  thinks_you_engaged: Bool,
  is_passed_over: Bool,
  is_dismissed: Bool,
  is_insulted: Bool,
  is_threatened: Bool,
}

fn Curate.of(mind: Mind) -> Curate {
  Curate {
    thinks_you_engaged: mind.believes(:engaged),
    is_passed_over: mind.believes(:loves_another) or mind.believes(:spurned),
    is_dismissed: mind.believes(:dismissed),
    is_insulted: mind.believes(:insulted),
    is_threatened: mind.believes(:threatened),
  }
}

fn Curate.after(self, notion: Notion?) -> Curate {
  match notion else return self {
    :free | :engaged => Curate { ..self, thinks_you_engaged: notion == :engaged }
    :loves_another | :spurned => Curate { ..self, is_passed_over: true }
    :loved | :loves_nobody => Curate { ..self, is_passed_over: false }
    :asked_to_stay | :dismissed => Curate { ..self, is_dismissed: notion == :dismissed }
    :praised | :insulted => Curate { ..self, is_insulted: notion == :insulted }
    :secret_kept | :threatened => Curate { ..self, is_threatened: notion == :threatened }
    else => self
  }
}

fn Curate.is_put_off(self) -> Bool {
  @thinks_you_engaged or @is_passed_over or @is_dismissed or @is_insulted or @is_threatened
}

// What a remark would mean on its face to each of the three.
pub type Effect { captain: Notion?, aunt: Notion?, curate: Notion? }

// `meetings` are those at which the remark's pieces are spoken, one piece at each.
pub fn Effect.of(remark: Remark, meetings: [Meeting]) -> Effect {
  Effect {
    captain: sense(:ashby, remark, meetings),
    aunt: sense(:crewe, remark, meetings),
    curate: sense(:eames, remark, meetings),
  }
}

fn sense(guest: Guest, remark: Remark, meetings: [Meeting]) -> Notion? {
  plain_sense(guest, try caught_by(guest, remark, meetings))
}

pub type Standing { captain: Captain, aunt: Aunt, curate: Curate }

pub fn Standing.of(ball: Ball) -> Standing {
  claim every goal: Goal { result.earns(goal) == goal.is_met_by(Outcome.of(ball)) }

  Standing {
    captain: Captain.of(ball.mind(:ashby)),
    aunt: Aunt.of(ball.mind(:crewe)),
    curate: Curate.of(ball.mind(:eames)),
  }
}

pub fn Standing.after(self, effect: Effect) -> Standing {
  Standing {
    captain: @captain.after(effect.captain),
    aunt: @aunt.after(effect.aunt),
    curate: @curate.after(effect.curate),
  }
}

// Says whether silence from here on would earn the goal.
pub fn Standing.earns(self, goal: Goal) -> Bool {
  match goal {
    :perfect_figure => @captain.proposes() and @aunt.blesses() and @curate.is_put_off()
    :proposal => @captain.proposes()
  }
}

// Nothing that a Standing leaves out can come to matter later.
pub proof fn keeps_up(before: Ball, remark: Remark, meetings: [Meeting], after: Ball) {
  require every guest: Guest {
    if caught_by(guest, remark, meetings) is some(snatch) {
      after.snatches(guest) == before.snatches(guest) + [snatch]
    } else {
      after.snatches(guest) == before.snatches(guest)
    }
  }

  claim Standing.of(after) == Standing.of(before).after(Effect.of(remark, meetings))

  if caught_by(:ashby, remark, meetings) is some(snatch) {
    captain_keeps_up(before.snatches(:ashby), snatch, after.snatches(:ashby))
  }

  if caught_by(:crewe, remark, meetings) is some(snatch) {
    aunt_keeps_up(before.snatches(:crewe), snatch, after.snatches(:crewe))
  }

  if caught_by(:eames, remark, meetings) is some(snatch) {
    curate_keeps_up(before.snatches(:eames), snatch, after.snatches(:eames))
  }
}

proof fn captain_keeps_up(before: List<Snatch>, snatch: Snatch, after: List<Snatch>) {
  require after == before + [snatch]
  claim Captain.of(Mind.of(:ashby, after))
    == Captain.of(Mind.of(:ashby, before)).after(plain_sense(:ashby, snatch))
}

proof fn aunt_keeps_up(before: List<Snatch>, snatch: Snatch, after: List<Snatch>) {
  require after == before + [snatch]
  claim Aunt.of(Mind.of(:crewe, after))
    == Aunt.of(Mind.of(:crewe, before)).after(plain_sense(:crewe, snatch))
}

proof fn curate_keeps_up(before: List<Snatch>, snatch: Snatch, after: List<Snatch>) {
  require after == before + [snatch]
  claim Curate.of(Mind.of(:eames, after))
    == Curate.of(Mind.of(:eames, before)).after(plain_sense(:eames, snatch))
}
