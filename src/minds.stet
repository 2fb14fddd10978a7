// What a guest makes of the words that they caught. A Mind is built from one guest's snatches and
// nothing else, and all that the guest does or writes is worked out from it.
import ./cast { Guest }
import ./remarks { Remark, Snatch }

// What a listener can come away believing of the player.
pub type Notion =
  | engaged       // She is to marry Mr. Dacre.
  | free          // She isn't.
  | her_letter    // She wrote the love letter.
  | bells_letter  // Miss Bell wrote it.
  | loved         // She loves me.
  | trifled_with  // She says that she loves me, but I think that she belongs to Mr. Dacre.
  | loves_another
  | loves_nobody
  | spurned  // She would have anyone but me.
  | asked_to_stay
  | dismissed
  | dacre_worthy
  | dacre_mercenary
  | praised
  | insulted
  | secret_kept  // She knows my secret, and will keep it.
  | threatened   // She knows my secret, and has promised nothing.

// What the words mean on their face. A scrap means nothing, and nor does a personal remark that
// was made to someone else.
pub fn plain_sense(listener: Guest, snatch: Snatch) -> Notion? {
  (first, second, third) = (snatch.has(0), snatch.has(1), snatch.has(2))
  began_to_me = snatch.addressee(0) == listener
  went_on_to_me = snatch.addressee(1) == listener
  match snatch.remark {
    :deny if second => if first { :free } else { :engaged }
    :explain if third and (first or second) => :bells_letter
    :explain if first and second => :her_letter
    :love if first and second => if went_on_to_me { :loved } else { :loves_another }
    :love if first => :loves_nobody
    :love if went_on_to_me => :spurned
    :beg if went_on_to_me => if first { :asked_to_stay } else { :dismissed }
    :vouch if second => if first { :dacre_worthy } else { :dacre_mercenary }
    :praise if began_to_me => if second { :praised } else { :insulted }
    :secret if began_to_me => if third { :secret_kept } else { :threatened }
    :deny | :explain | :love | :beg | :vouch | :praise | :secret => none
  }
}

// A notion, and the words that gave rise to it.
pub data Belief { notion: Notion, snatch: Snatch }

pub type Mind {
  pub readonly owner: Guest,
  pub readonly beliefs: List<Belief> = [],  // At most one for each remark, oldest first.
  pub readonly last_scrap: Snatch? = none,  // The latest words that still make no sense.
}

// These are the words that the ending turns on.
pub spec fn is_whole_denial(snatch: Snatch) -> Bool {
  snatch.remark == :deny and snatch.has(0) and snatch.has(1)
}

pub spec fn gives_bell_away(snatch: Snatch) -> Bool {
  snatch.remark == :explain and snatch.has(2) and (snatch.has(0) or snatch.has(1))
}

pub spec fn is_declaration_to(guest: Guest, snatch: Snatch) -> Bool {
  snatch.remark == :love and snatch.has(0) and snatch.addressee(1) == guest
}

spec fn clears_you(snatches: [Snatch]) -> Bool {
  (any snatch in snatches { is_whole_denial(snatch) })
    and any snatch in snatches { gives_bell_away(snatch) }
}

// The words say so by themselves. A declaration that's doubted is still a declaration.
spec fn is_borne_out(owner: Guest, belief: Belief) -> Bool {
  meant: Notion = if belief.notion == :trifled_with { :loved } else { belief.notion }
  plain_sense(owner, belief.snatch) == meant
}

spec fn is_heard_in_full(snatch: Snatch) -> Bool {
  snatch.said_to.size == snatch.remark.pieces.size
    and every addressee in snatch.said_to { addressee is not none }
}

table subject(notion: Notion) -> Remark {
  :engaged or :free                 => :deny
  :her_letter or :bells_letter      => :explain
  :loved or :trifled_with or :loves_another or :loves_nobody or :spurned => :love
  :asked_to_stay or :dismissed      => :beg
  :dacre_worthy or :dacre_mercenary => :vouch
  :praised or :insulted             => :praise
  :secret_kept or :threatened       => :secret
}

// How beliefs change, a snatch at a time. On each subject, the latest words that made sense count.
pub spec fn comes_to_believe(owner: Guest, snatches: [Snatch], notion: Notion) -> Bool {
  latest = snatches.last() else return false
  earlier = snatches[..snatches.size - 1]
  did = comes_to_believe(owner, earlier, notion)
  knew = comes_to_believe(owner, earlier, :bells_letter)
  acquitted = knew and comes_to_believe(owner, earlier, :free)
  sense = plain_sense(owner, latest) else return did
  match sense {
    _ if subject(notion) != latest.remark => did
    :her_letter if knew => did
    :loved if owner == :ashby and not acquitted => notion == :trifled_with
    else => notion == sense
  }
}

// Of the declarations and pleas that made sense, the latest was a rebuff.
pub spec fn ends_on_a_rebuff(owner: Guest, snatches: [Snatch]) -> Bool {
  latest = snatches.last() else return false
  if latest.remark is :love | :beg and plain_sense(owner, latest) is some(sense) {
    return sense is :loves_another | :loves_nobody | :spurned | :dismissed
  }

  ends_on_a_rebuff(owner, snatches[..snatches.size - 1])
}

pub spec fn last_word_is_a_rebuff(beliefs: [Belief]) -> Bool {
  latest = beliefs.last() else return false
  if latest.snatch.remark is :love | :beg {
    return latest.notion is :loves_another | :loves_nobody | :spurned | :dismissed
  }

  last_word_is_a_rebuff(beliefs[..beliefs.size - 1])
}

proof fn other_subjects_leave_a_rebuff(beliefs: [Belief], dropped: Remark) {
  require dropped is not :love | :beg
  claim last_word_is_a_rebuff(beliefs.filter(belief => belief.snatch.remark != dropped))
    == last_word_is_a_rebuff(beliefs)
}

pub fn Mind.of(owner: Guest, snatches: [Snatch]) -> Mind {
  // Every belief rests on words that this guest caught, and that bear it out.
  claim result.owner == owner
  claim every belief in result.beliefs { snatches.has(belief.snatch) }
  claim every belief in result.beliefs { is_borne_out(owner, belief) }
  claim if result.last_scrap is some(scrap) { snatches.has(scrap) }

  // Nobody wonders at a remark that they heard in full, at any time and whoever it was meant for.
  claim every snatch in snatches {
    if is_heard_in_full(snatch) { result.last_scrap?.remark != snatch.remark }
  }

  // Nobody knows Miss Bell's secret without having caught it, or forgets it afterward.
  claim result.believes(:bells_letter) == any snatch in snatches { gives_bell_away(snatch) }
  claim if result.believes(:free) {
    any snatch in snatches { is_whole_denial(snatch) }
  }

  claim if result.believes(:loved) {
    any snatch in snatches { is_declaration_to(owner, snatch) }
  }

  // The Captain believes no declaration that came before the denial or the explanation.
  claim if owner == :ashby and result.believes(:loved) {
    any at, snatch in snatches {
      is_declaration_to(owner, snatch) and clears_you(snatches[..at])
    }
  }

  // Hints rely on these two, to foresee what a remark would change.
  claim every notion: Notion {
    result.believes(notion) == comes_to_believe(owner, snatches, notion)
  }

  claim last_word_is_a_rebuff(result.beliefs) == ends_on_a_rebuff(owner, snatches)

  var mind = Mind { owner }
  for done, snatch in snatches {
    invariant every notion: Notion {
      mind.believes(notion) == comes_to_believe(owner, snatches[..done], notion)
    }

    invariant last_word_is_a_rebuff(mind.beliefs) == ends_on_a_rebuff(owner, snatches[..done])
    invariant every belief in mind.beliefs { subject(belief.notion) == belief.snatch.remark }
    invariant if mind.believes(:free) {
      any earlier in snatches[..done] { is_whole_denial(earlier) }
    }

    invariant mind.believes(:bells_letter)
      == any earlier in snatches[..done] { gives_bell_away(earlier) }

    invariant every belief in mind.beliefs { is_borne_out(owner, belief) }

    if mind.sense_of(snatch) is some(:news(notion)) {
      prove if snatch.remark is not :love | :beg {
        last_word_is_a_rebuff(mind.beliefs.filter(belief => belief.snatch.remark != snatch.remark))
          == last_word_is_a_rebuff(mind.beliefs)
      } by {
        other_subjects_leave_a_rebuff(mind.beliefs, snatch.remark)
      }

      mind.beliefs.retain(belief => belief.snatch.remark != snatch.remark)
      mind.beliefs.push(Belief { notion, snatch })
    }
  }

  // This comes last, since later words may clear up one scrap and leave an earlier one.
  mind.last_scrap = snatches.last_where(
    snatch => not has_all_of(snatches, snatch.remark) and not mind.has_view_on(snatch.remark)
  )
  mind
}

fn has_all_of(snatches: [Snatch], remark: Remark) -> Bool {
  snatches.any(snatch => snatch.remark == remark and is_whole(snatch))
}

pub fn is_whole(snatch: Snatch) -> Bool {
  snatch.said_to.count(addressee => addressee is not none) == snatch.remark.pieces.size
}

// News becomes a belief. A reminder recalls one, and leaves the words behind it as they were.
pub type Sense = news(Notion) | reminder(Notion)

// What the words mean to someone who already believes what this guest does.
pub fn Mind.sense_of(self, snatch: Snatch) -> Sense? {
  match try plain_sense(@owner, snatch) {
    :her_letter if @believes(:bells_letter) => :reminder(:bells_letter)  // It can't be unheard.
    :loved if @owner == :ashby and not @acquits_you() => :news(:trifled_with)
    notion => :news(notion)
  }
}

pub fn Mind.believes(self, notion: Notion) -> Bool {
  @beliefs.any(belief => belief.notion == notion)
}

fn Mind.has_view_on(self, remark: Remark) -> Bool {
  @beliefs.any(belief => belief.snatch.remark == remark)
}

// There are two things against the player: the report of her engagement, and the letter.
pub fn Mind.acquits_you(self) -> Bool { @believes(:free) and @believes(:bells_letter) }
