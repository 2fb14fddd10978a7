// What guests do when a sentence ends. These are gestures, so they can be seen from anywhere.
import ./ball { Ball, Utterance }
import ./cast { Guest }
import ./minds { Mind, Notion, is_whole }
import ./remarks { Snatch, caught_by }

pub data Reaction { guest: Guest, snatch: Snatch, gesture: Text }

// `ball` is as it was before the remark.
pub fn reaction(ball: Ball, utterance: Utterance, guest: Guest) -> Reaction? {
  // Those who heard some of it react, to just what they caught, and nobody else does.
  claim (result is not none) == utterance.reaches(guest)
  claim if result is some(seen) {
    seen.guest == guest and seen.snatch == caught_by(guest, utterance.remark, utterance.meetings)
  }

  snatch = try caught_by(guest, utterance.remark, utterance.meetings)
  Reaction { guest, snatch, gesture: gesture_on(ball.mind(guest), snatch) }
}

// A response depends on what that guest has caught, and on nothing else that was said or danced.
pub proof fn responses_rest_on_own_ears(
  one: Ball,
  said: Utterance,
  other: Ball,
  other_said: Utterance,
  guest: Guest,
) {
  require one.snatches(guest) == other.snatches(guest)
  require caught_by(guest, said.remark, said.meetings)
    == caught_by(guest, other_said.remark, other_said.meetings)
  claim reaction(one, said, guest) == reaction(other, other_said, guest)
}

// `mind` is as it was before the snatch.
pub fn gesture_on(mind: Mind, snatch: Snatch) -> Str {
  match mind.sense_of(snatch) {
    some(:news(notion) | :reminder(notion)) => gesture_at(mind.owner, notion)
    none if is_whole(snatch) => "affects not to have been listening"
    none => gesture_at_scrap(mind.owner)
  }
}

table gesture_at_scrap(guest: Guest) -> Str {
  :bell  => "smiles uncertainly"
  :dacre => "looks round for the rest of it"
  :gore  => "nods, on the chance that it was a question"
  :eames => "bows, in case it was a compliment"
  :fitch => "very nearly leaves the set in pursuit of the rest"
  :crewe => "raises one eyebrow a quarter of an inch"
  :ashby => "frowns, as at a signal half seen in fog"
}

// A guest may touch the player only over a notion that needs the last piece to be said to them.
table gesture_at(guest: Guest, notion: Notion) -> Str {
  :ashby | :engaged                                  => "goes white, and dances on with dreadful correctness"
  :ashby | :free                                     => "misses a step without appearing to mind"
  :ashby | :her_letter                               => "fixes his eyes on the far wall"
  :ashby | :bells_letter                             => "looks at Miss Bell, and at Mr. Dacre, and slowly reddens"
  :ashby | :loved                                    => "forgets to let go of your hand"
  :ashby | :loves_another                            => "measures your partner as if for a broadside"
  :ashby | :asked_to_stay                            => "glances at the clock as at an enemy"
  :ashby | :loves_nobody or :spurned or :dismissed   => "takes it as he would take a splinter, standing"
  :bell  | :engaged                                  => "stares at you with filling eyes"
  :bell  | :free                                     => "nods rather too hard"
  :bell  | :her_letter                               => "squeezes her fan until it cracks"
  :bell  | :bells_letter                             => "looks quickly to see where her aunt is"
  :bell  | :dacre_mercenary                          => "gives you a look that would turn milk"
  :bell  | :dacre_worthy                             => "glows like a lamp"
  :dacre | :engaged or :loved                        => "looks about him for a door"
  :dacre | :free                                     => "sags with relief"
  :dacre | :bells_letter                             => "puts a hand over his breast pocket"
  :dacre | :dacre_mercenary                          => "hides his darned cuff"
  :dacre | :dacre_worthy                             => "grows an inch"
  :crewe | :bells_letter                             => "turns her whole head toward her niece"
  :crewe | :dacre_worthy                             => "examines Mr. Dacre afresh through her glass"
  :crewe | :dacre_mercenary                          => "nods like a judge"
  :crewe | :insulted                                 => "lowers the temperature of the room"
  :crewe | :threatened or :secret_kept               => "covers her diamonds with her fan"
  :eames | :engaged or :loves_another                => "droops, and begins counting the other single ladies"
  :eames | :free or :loves_nobody                    => "brightens alarmingly"
  :eames | :loved or :asked_to_stay                  => "presses your hand in both of his, which are damp"
  :eames | :praised                                  => "points his toe, and admires it"
  :eames | :spurned or :dismissed or :insulted       => "swells with Christian forbearance"
  :fitch | :bells_letter                             => "shuts her eyes in pure happiness"
  :fitch | :engaged or :her_letter or :loves_another => "moves her lips, getting it by heart"
  :fitch | :secret_kept                              => "is, for a whole bar, silent"
  :fitch | :threatened                               => "narrows her eyes"
  :gore  | :loved or :asked_to_stay                  => "gives his whiskers a twist"
  :gore  | :insulted or :spurned                     => "laughs until he coughs"
  _      | :engaged                                  => "mouths congratulations"
  _      | :free                                     => "looks surprised to hear it"
  _      | :her_letter                               => "looks at you with new eyes"
  _      | :bells_letter                             => "steals a look at Miss Bell"
  _      | :loved                                    => "turns slowly pink"
  _      | :trifled_with                             => "looks toward Mr. Dacre, and lets your hand fall"
  _      | :loves_another                            => "looks from you to your partner, and back"
  _      | :loves_nobody                             => "regards you with pity"
  _      | :spurned or :dismissed                    => "draws back, stung"
  _      | :asked_to_stay                            => "seems touched, if mystified"
  _      | :dacre_worthy                             => "looks more kindly on Mr. Dacre"
  _      | :dacre_mercenary                          => "gives Mr. Dacre a little more room"
  _      | :praised                                  => "attempts an extra flourish"
  _      | :insulted                                 => "looks down at the offending feet"
  _      | :secret_kept                              => "starts, and then breathes again"
  _      | :threatened                               => "turns the colour of tallow"
}
