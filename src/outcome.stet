// What each guest resolves to do, and what comes of it.
import ./ball { Ball }
import ./cast { Guest }
import ./minds { Mind, gives_bell_away, is_declaration_to, is_whole_denial, last_word_is_a_rebuff }

// What the Captain does in the morning.
pub type Suit = proposes | stays | parts_friends | rebuffed | misunderstands

// Of all that he takes to heart, he goes by the last.
pub fn feels_rebuffed(captain: Mind) -> Bool {
  claim result == last_word_is_a_rebuff(captain.beliefs)
  claim result == any at, belief in captain.beliefs {
    belief.snatch.remark is :love | :beg
      and belief.notion is :loves_another | :loves_nobody | :spurned | :dismissed
      and every later in captain.beliefs[at + 1..] { later.snatch.remark is not :love | :beg }
  }

  last =
    captain.beliefs.last_where(belief => belief.snatch.remark is :love | :beg) else return false
  last.notion is :loves_another | :loves_nobody | :spurned | :dismissed
}

pub fn suit(captain: Mind) -> Suit {
  // He never proposes while he's mistaken, or unless he has been told that he's loved.
  claim if result == :proposes {
    captain.believes(:free) and captain.believes(:bells_letter) and captain.believes(:loved)
  }

  // He leaves on a rebuff. Otherwise it depends on what he knows, and on what he has been asked.
  spec knows_the_truth = captain.believes(:free) and captain.believes(:bells_letter)
  spec is_won = knows_the_truth and captain.believes(:loved)
  spec has_cause_to_stay =
    captain.believes(:asked_to_stay) or (knows_the_truth and captain.believes(:trifled_with))
  claim (result == :rebuffed) == feels_rebuffed(captain)
  claim match result {
    :rebuffed => true
    :proposes => is_won
    :stays => has_cause_to_stay and not is_won
    :parts_friends => knows_the_truth and not is_won and not has_cause_to_stay
    :misunderstands => not knows_the_truth and not has_cause_to_stay
  }

  if feels_rebuffed(captain) { return :rebuffed }
  if captain.acquits_you() and captain.believes(:loved) { return :proposes }
  if captain.acquits_you() and captain.believes(:trifled_with) { return :stays }
  if captain.believes(:asked_to_stay) { return :stays }
  if captain.acquits_you() { :parts_friends } else { :misunderstands }
}

pub fn would_consent(aunt: Mind) -> Bool {
  aunt.believes(:threatened) or (aunt.believes(:dacre_worthy) and not aunt.believes(:insulted))
}

pub fn means_to_tell(gossip: Mind) -> Bool {
  gossip.believes(:bells_letter) and not gossip.believes(:secret_kept)
}

pub fn is_put_off(curate: Mind) -> Bool {
  spec has_rival = curate.believes(:engaged) or curate.believes(:loves_another)
  spec is_refused = curate.believes(:spurned) or curate.believes(:dismissed)
  spec is_offended = curate.believes(:insulted) or curate.believes(:threatened)
  claim result == (has_rival or is_refused or is_offended)

  curate.beliefs.any(
    belief => belief.notion is :engaged | :loves_another | :spurned | :dismissed | :insulted
      | :threatened
  )
}

// He would rather not have his letters carried by someone who means to have him herself.
pub fn shuns_you(lover: Mind) -> Bool { lover.believes(:engaged) or lover.believes(:loved) }

// What becomes of Miss Bell and Mr. Dacre.
pub type Romance =
  | blessed   // Her aunt hears it from the player, and consents.
  | conceded  // Her aunt hears it from Mrs. Fitch, and consents.
  | still_secret
  | forbidden  // Her aunt hears it from the player, and sends her away.
  | exposed    // Her aunt hears it from Mrs. Fitch, and sends her away.

pub fn romance(aunt: Mind, gossip: Mind) -> Romance {
  // Miss Bell never suffers unless one of these two learned her secret.
  claim if result is :forbidden | :exposed {
    aunt.believes(:bells_letter) or gossip.believes(:bells_letter)
  }

  // Her aunt is willing if she's frightened, or persuaded and not slighted.
  spec is_willing =
    aunt.believes(:threatened) or (aunt.believes(:dacre_worthy) and not aunt.believes(:insulted))
  spec is_told = gossip.believes(:bells_letter) and not gossip.believes(:secret_kept)
  spec finds_out = aunt.believes(:bells_letter) or is_told

  // She marries just when her aunt is willing and finds out, from anyone. Only an unwilling aunt
  // sends her away.
  claim (result is :blessed | :conceded) == (finds_out and is_willing)
  claim (result is :forbidden | :exposed) == (finds_out and not is_willing)

  // Mrs. Fitch tells unless she has had a promise, and it only matters if the aunt doesn't know.
  claim (result is :conceded | :exposed) == (is_told and not aunt.believes(:bells_letter))

  if aunt.believes(:bells_letter) {
    return if would_consent(aunt) { :blessed } else { :forbidden }
  }

  if not means_to_tell(gossip) { return :still_secret }
  if would_consent(aunt) { :conceded } else { :exposed }
}

pub data Outcome {
  suit: Suit,
  romance: Romance,
  is_rid_of_curate: Bool,
  is_go_between: Bool,
  is_dacre_bound: Bool,  // He believes that he's engaged to the player.
}

spec fn has_caught_the_secret(ball: Ball, guest: Guest) -> Bool {
  any snatch in ball.snatches(guest) { gives_bell_away(snatch) }
}

pub fn Outcome.of(ball: Ball) -> Outcome {
  // Each part of the ending is decided by those whom it concerns.
  claim result.suit == suit(ball.mind(:ashby))
  claim result.romance == romance(ball.mind(:crewe), ball.mind(:fitch))
  claim result.is_rid_of_curate == is_put_off(ball.mind(:eames))
  claim result.is_go_between == not shuns_you(ball.mind(:dacre))
  claim result.is_dacre_bound == ball.mind(:dacre).believes(:engaged)

  // The Captain proposes only on the evidence of his own ears.
  claim if result.suit == :proposes {
    (any snatch in ball.snatches(:ashby) { is_whole_denial(snatch) })
      and has_caught_the_secret(ball, :ashby)
      and any snatch in ball.snatches(:ashby) { is_declaration_to(:ashby, snatch) }
  }

  // Miss Bell's fate is changed only by someone who caught her name.
  claim (result.romance is :blessed | :forbidden) == has_caught_the_secret(ball, :crewe)
  claim if result.romance is :conceded | :exposed { has_caught_the_secret(ball, :fitch) }

  Outcome {
    suit: suit(ball.mind(:ashby)),
    romance: romance(ball.mind(:crewe), ball.mind(:fitch)),
    is_rid_of_curate: is_put_off(ball.mind(:eames)),
    is_go_between: not shuns_you(ball.mind(:dacre)),
    is_dacre_bound: ball.mind(:dacre).believes(:engaged),
  }
}
