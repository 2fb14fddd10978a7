import ./helpers { Caught, Plan, mind, play, play_choices, snatch }
import ./outcome { is_put_off, romance, suit }
import ./reading { unwrapped }
import ./remarks { Choice, Remark, Snatch }

fn told(ending: Outcome, dance: Dance = :haste) -> Text { unwrapped(epilogue(dance, ending).lines) }

fn any_ending() -> Outcome {
  Outcome {
    suit: each(Suit.all),
    romance: each(Romance.all),
    is_rid_of_curate: each(true, false),
    is_go_between: each(true, false),
    is_dacre_bound: each(true, false),
  }
}

test "the epilogue tells each of the three stories as it ended" {
  ending = any_ending()
  words = told(ending)
  expect words.contains("are married in June") == (ending.suit == :proposes)
  expect words.contains("The Captain stays a week") == (ending.suit == :stays)
  expect words.contains("sails, thinking well of you") == (ending.suit == :parts_friends)
  expect words.contains("sails, believing that you sent him") == (ending.suit == :rebuffed)
  expect words.contains("sails, still believing") == (ending.suit == :misunderstands)
  expect words.contains("Miss Bell marries") == (ending.romance is :blessed | :conceded)
  expect words.contains("an engagement that he cannot recall. * Mr. Eames")
    == (ending.romance is :blessed | :conceded and ending.is_dacre_bound)
  expect words.contains("in the front pew") == (ending.romance == :blessed)
  expect words.contains("vexed to find her willing") == (ending.romance == :conceded)
  expect words.contains("sent to Caithness") == (ending.romance is :forbidden | :exposed)
  is_secret = ending.romance == :still_secret
  expect words.contains("Miss Bell's secret is safe") == is_secret
  expect words.contains("you are still carrying") == (is_secret and ending.is_go_between)
  expect words.contains("go by the carrier") == (is_secret and not ending.is_go_between)
  expect words.contains("what her aunt heard you say") == (ending.romance == :forbidden)
  expect words.contains("Mrs. Fitch tells Lady Crewe") == (ending.romance is :conceded | :exposed)
  expect words.contains("the fourth Miss Pratt") == ending.is_rid_of_curate
  expect words.contains("Mr. Eames proposes") == not ending.is_rid_of_curate
}

test "each verdict is given for just the endings that it describes" {
  ending = any_ending()
  words = told(ending)
  (is_wed, is_match) = (ending.suit == :proposes, ending.romance is :blessed | :conceded)
  is_sent_away = ending.romance is :forbidden | :exposed
  is_rid = ending.is_rid_of_curate
  is_lost = not is_wed and ending.suit != :stays
  expect words.contains("A perfect figure.") == (is_wed and ending.romance == :blessed and is_rid)
  expect words.contains("takes the credit") == (is_wed and ending.romance == :conceded and is_rid)
  expect words.contains("A bolder woman") == (is_wed and ending.romance == :still_secret and is_rid)
  expect words.contains("one long afternoon") == (is_wed and not is_sent_away and not is_rid)
  expect words.contains("your friend has paid for it") == (is_wed and is_sent_away)
  expect words.contains("though not your own") == (not is_wed and is_match)
  expect words.contains("not quite over") == (ending.suit == :stays and not is_match)
  expect words.contains("left unsaid") == (is_lost and ending.romance == :still_secret)
  expect words.contains("sit this one out") == (is_lost and is_sent_away)
}

test "only one who wins the Captain is offered the next dance, if there is one" {
  ending = any_ending()
  is_wed = ending.suit == :proposes
  expect told(ending, :haste).ends_with("ask for My Lady's Displeasure: --dance aunt") == is_wed
  expect told(ending, :aunt).ends_with("ask for The Magpie: --dance magpie") == is_wed
  expect not told(ending, :magpie).contains("--dance")
}

// Tries each way of hearing the remark, where "" is not hearing it at all.
fn one_of(remark: Remark, hearings: [Str]) -> Caught {
  hearing = each(hearings)
  if hearing == "" { [] } else { [(remark, hearing)] }
}

const untouched = Outcome {
  suit: :misunderstands,
  romance: :still_secret,
  is_rid_of_curate: false,
  is_go_between: true,
  is_dacre_bound: false,
}

// Lady Crewe writes before breakfast. What she does then shows in the letter that she would have
// written, had she heard the secret herself.
fn would_give_her_niece(caught: [Snatch]) -> Bool {
  informed = Mind.of(:crewe, caught + [snatch(:crewe, :explain, "ooo")])
  unwrapped(letter(informed)).contains("He may have my niece")
}

test "the epilogue bears out the letters of Lady Crewe and Mrs. Fitch" {
  heard = one_of(:explain, ["", "ooo"])
    + one_of(:vouch, ["", "oo", "-o"])
    + one_of(:praise, ["", "M-"])
    + one_of(:secret, ["", "MMM", "M--"])
  caught = heard.map(((remark, pieces)) => snatch(:crewe, remark, pieces))
  aunt = Mind.of(:crewe, caught)
  gossip = mind(:fitch, one_of(:explain, ["", "ooo"]) + one_of(:secret, ["", "MMM"]))
  (aunts, gossips) = (unwrapped(letter(aunt)), unwrapped(letter(gossip)))
  words = told(Outcome { ..untouched, romance: romance(aunt, gossip) })
  is_betrayed = aunts.contains("off her food") and gossips.contains("such a thing to tell her")
  is_willing = would_give_her_niece(caught)
  expect words.contains("Miss Bell marries")
    == (aunts.contains("He may have my niece") or (is_betrayed and is_willing))
  expect words.contains("Caithness")
    == (aunts.contains("Caithness") or (is_betrayed and not is_willing))
  expect words.contains("over the muffins") == is_betrayed
}

test "the epilogue bears out the Captain's letter" {
  love = one_of(:love, ["", "MM", "-M"])
  news = one_of(:deny, ["", "oo"]) + one_of(:explain, ["", "ooo"])
  captain = mind(:ashby, each(love + news, news + love) + one_of(:beg, ["", "MM"]))
  his = unwrapped(letter(captain))
  words = told(Outcome { ..untouched, suit: suit(captain) })
  expect words.contains("go down to the gate") == his.contains("I am the man at the gate")
  expect words.contains("stays a week") == his.contains("put off my journey for a week")
  expect words.contains("thinking well of you") == his.contains("remain your friend")
  expect words.contains("that you sent him") == his.contains("the West Indies")
  expect words.contains("still believing") == his.contains("I shall be on the coach")
}

test "the epilogue bears out the curate's letter" {
  curate = mind(:eames, one_of(:deny, ["", "oo", "-o"]) + one_of(:praise, ["", "MM", "M-"]))
  his = unwrapped(letter(curate))
  words = told(Outcome { ..untouched, is_rid_of_curate: is_put_off(curate) })
  expect words.contains("Miss Pratt") == his.contains("Misses Pratt")
  expect words.contains("Mr. Eames proposes") == his.contains("I shall call at eleven")
}

test "after any evening, each thing that the epilogue tells is what the post foretold" (
  dance: Dance,
  choices: List<Choice>,
) {
  ball = play_choices(dance.in_full(), choices)
  post = unwrapped(Guest.all.flat_map(writer => open_letter(ball, writer).lines))
  is_secret = post.contains("off her food") and not post.contains("such a thing to tell her")
  is_betrayed = post.contains("off her food") and not is_secret
  is_conceded = is_betrayed and would_give_her_niece(ball.snatches(:crewe))
  is_match = post.contains("He may have my niece") or is_conceded
  foretold: List<(Str, Bool)> = [
    ("go down to the gate", post.contains("I am the man at the gate")),
    ("stays a week", post.contains("put off my journey for a week")),
    ("thinking well of you", post.contains("remain your friend")),
    ("that you sent him", post.contains("the West Indies")),
    ("still believing", post.contains("I shall be on the coach")),
    ("Miss Bell marries", is_match),
    ("release him", is_match and post.contains("bound in honour")),
    ("vexed to find her willing", is_conceded),
    ("what her aunt heard", post.contains("Caithness")),
    ("over the muffins", is_betrayed),
    ("secret is safe", is_secret),
    ("still carrying the letters", is_secret and post.contains("I enclose a few lines")),
    ("by the carrier", is_secret and post.contains("send the next by the carrier")),
    ("Miss Pratt", post.contains("Misses Pratt")),
    ("Mr. Eames proposes", post.contains("I shall call at eleven")),
  ]

  words = told(Outcome.of(ball), dance)
  expect foretold.filter(((phrase, is_due)) => words.contains(phrase) != is_due) == []
}

// Lists the plan itself, and each way of fitting a denial or a declaration into its silences.
fn with_a_word_more(dance: Dance, plan: Plan) -> List<Plan> {
  var plans: List<Plan> = [plan]
  for turn in 1..=dance.meetings().size {
    for remark in [Remark.deny, :love] {
      is_free = plan.all(
        ((began, other)) => began + other.pieces.size <= turn or turn + remark.pieces.size <= began
      )
      if is_free {
        plans.push((plan + [(turn, remark)]).sorted_by(step => step.0))
      }
    }
  }

  plans
}

// Generated evenings seldom end in a wedding, so these are built around one.
test "Mr. Dacre is released just when he marries Miss Bell, having written that he's yours" {
  (dance, matchmaking) = each<(Dance, Plan)>(
    (:haste, [(1, :secret), (18, :explain)]),
    (:haste, [(1, :secret), (15, :explain)]),
    (:aunt, [(1, :vouch), (5, :explain)]),
    (:aunt, [(5, :vouch), (17, :explain)]),
    (:magpie, [(1, :vouch), (7, :explain)]),
    (:magpie, [(1, :vouch), (11, :explain)]),
  )
  var bound_bridegrooms = 0
  for plan in with_a_word_more(dance, matchmaking).flat_map(plan => with_a_word_more(dance, plan)) {
    ball = play(dance, plan)
    is_bound = unwrapped(open_letter(ball, :dacre).lines).contains("I am bound in honour")
    words = told(Outcome.of(ball), dance)
    is_bound_bridegroom = is_bound and words.contains("Miss Bell marries Mr. Dacre")
    expect words.contains("You have first to release him") == is_bound_bridegroom
    if is_bound_bridegroom { bound_bridegrooms += 1 }
  }

  expect bound_bridegrooms > 0
}
