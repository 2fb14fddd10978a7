import ./dances { Dance }
import ./helpers { Caught, Plan, mind, play }
import ./remarks { Remark }

// These are spoilers.
fn happiest_plan(dance: Dance) -> Plan {
  match dance {
    :haste => [(12, :deny), (16, :explain), (19, :vouch), (21, :love)]
    :aunt => [(1, :vouch), (5, :explain), (10, :deny), (18, :love)]
    :magpie => [(3, :explain), (7, :vouch), (9, :love), (11, :deny), (18, :love)]
  }
}

fn discreet_plan(dance: Dance) -> Plan {
  match dance {
    :haste => [(9, :explain), (12, :deny), (17, :love)]
    :aunt => [(10, :deny), (12, :explain), (18, :love)]
    :magpie => [(4, :deny), (6, :deny), (12, :explain), (15, :secret), (18, :love)]
  }
}

// At turn 13 of the first dance, Mr. Dacre overhears just the end of the denial.
test "every dance can end in two weddings" {
  dance = each(Dance.all)
  expect Outcome.of(play(dance, happiest_plan(dance))) == Outcome {
    suit: :proposes,
    romance: :blessed,
    is_rid_of_curate: true,
    is_go_between: dance != :haste,
    is_dacre_bound: dance == :haste,
  }
}

test "in every dance, you can win the Captain and keep the secret" {
  dance = each(Dance.all)
  expect Outcome.of(play(dance, discreet_plan(dance))) == Outcome {
    suit: :proposes,
    romance: :still_secret,
    is_rid_of_curate: true,
    is_go_between: dance != :haste,
    is_dacre_bound: dance == :haste,
  }
}

test "silence loses the Captain, and keeps the curate" {
  expect Outcome.of(play(each(Dance.all), [])) == Outcome {
    suit: :misunderstands,
    romance: :still_secret,
    is_rid_of_curate: false,
    is_go_between: true,
    is_dacre_bound: false,
  }
}

test "the Captain's lesser endings" {
  cleared: Caught = [(:deny, "oo"), (:explain, "ooo")]
  expect suit(mind(:ashby, cleared)) == :parts_friends
  expect suit(mind(:ashby, [(:deny, "MM")])) == :misunderstands
  expect suit(mind(:ashby, [(:love, "MM")])) == :misunderstands
  expect suit(mind(:ashby, [(:beg, "MM")])) == :stays
  expect suit(mind(:ashby, [(:love, "MM"), (:deny, "oo"), (:explain, "ooo")])) == :stays
  expect suit(mind(:ashby, cleared + [(:love, "MM"), (:deny, "-o")])) == :misunderstands
}

test "the Captain goes by your last word" {
  expect suit(mind(:ashby, [(:deny, "oo"), (:explain, "ooo"), (:love, "MM"), (:beg, "-M")]))
    == :rebuffed
  expect suit(mind(:ashby, [(:deny, "oo"), (:explain, "ooo"), (:beg, "-M"), (:love, "MM")]))
    == :proposes
}

test "a declaration that the Captain doubts still undoes a rebuff" {
  rebuff = each((Remark.love, "Mo"), (:love, "M-"), (:love, "-M"), (:beg, "-M"))
  expect suit(mind(:ashby, [rebuff, (:love, "MM")])) == :misunderstands
}

test "an aunt who knows must be persuaded and not slighted, or else frightened" {
  gossip = mind(:fitch, [])
  expect romance(mind(:crewe, [(:explain, "MMM")]), gossip) == :forbidden
  expect romance(mind(:crewe, [(:explain, "MMM"), (:vouch, "MM")]), gossip) == :blessed
  expect romance(mind(:crewe, [(:explain, "MMM"), (:vouch, "MM"), (:praise, "M-")]), gossip)
    == :forbidden
  expect romance(mind(:crewe, [(:explain, "MMM"), (:secret, "M--")]), gossip) == :blessed
}

test "an aunt who hears it from Mrs. Fitch consents on the same terms" {
  gossip = mind(:fitch, [(:explain, "ooo")])
  expect romance(mind(:crewe, [(:vouch, "MM")]), gossip) == :conceded
  expect romance(mind(:crewe, [(:vouch, "MM"), (:praise, "M-")]), gossip) == :exposed
  expect romance(mind(:crewe, [(:praise, "M-"), (:secret, "M--")]), gossip) == :conceded
  expect romance(mind(:crewe, [(:secret, "MMM")]), gossip) == :exposed
  expect romance(mind(:crewe, [(:vouch, "MM"), (:explain, "MMM")]), gossip) == :blessed
}

test "Mrs. Fitch is silenced by a promise, and not by a threat" {
  aunt = mind(:crewe, [])
  expect romance(aunt, mind(:fitch, [(:explain, "ooo")])) == :exposed
  expect romance(aunt, mind(:fitch, [(:explain, "ooo"), (:secret, "MMM")])) == :still_secret
  expect romance(aunt, mind(:fitch, [(:explain, "ooo"), (:secret, "MM-")])) == :exposed
}

test "the curate can be put off, and encouraged again" {
  expect is_put_off(mind(:eames, [(:deny, "-o")]))
  expect not is_put_off(mind(:eames, [(:deny, "-o"), (:deny, "oo")]))
  expect not is_put_off(mind(:eames, [(:love, "M-")]))
}

test "any of the four rebuffs sends away a Captain who was won" {
  won: Caught = [(:deny, "oo"), (:explain, "ooo"), (:love, "MM")]
  rebuff = each((Remark.love, "Mo"), (:love, "M-"), (:love, "-M"), (:beg, "-M"))
  expect suit(mind(:ashby, won + [rebuff])) == :rebuffed
}
