// Whole games that show what the guests make of the player's words: first on the floor, and then in
// their letters and the epilogue.
import server/scenarios
import ./dances { Dance }
import ./main { evening, transcript, with_game }

// Gestures and murmurs

test "the Captain can miss a step at each of two denials" with scenarios {
  with_game(() => {
    printed = evening("--dance haste", "wait 8\ndeny\ndeny\nquit\n")
    expect printed.count("Ashby catches it all, and misses a step without appearing to mind.") == 2
  })
}

test "an aunt who is won over shows it on the floor" with scenarios {
  with_game(() => {
    printed = evening("--dance magpie", "vouch\nwait 8\nexplain\nwait all\n")
    expect printed.contains("Lady Crewe catches it all, and examines Mr. Dacre afresh")
  })
}

test "Mr. Eames and Miss Bell don't touch you from elsewhere in the set" with scenarios {
  (input, setting, touch) = each(
    ("wait 8\npraise\n", "to Lady Crewe “well.”", "presses your hand"),
    ("wait 21\nvouch\n", "Miss Bell catches “… Mr. Dacre is a fortune", "treads on your hem"),
  )
  with_game(() => {
    printed = evening("--dance magpie", input)
    expect printed.contains(setting) and not printed.contains(touch)
  })
}

test "look and an empty line show the murmur again, if the turn had one" with scenarios {
  with_game(() => {
    input = "look\n\nwait\nlook\nwait 4\nlook\nback to 3\nlook\ndeny\nlook\nquit\n"
    printed = transcript("", input)
    expect printed.count("Lady Crewe murmurs, “They tell me that your Mr. Dacre") == 3
    expect printed.count("Captain Ashby murmurs, “Not engaged!") == 2

    // He says this once as you wait through turn 3, and twice after you've gone back to it.
    expect printed.count("Captain Ashby murmurs, “I understand that I am") == 3

    // Mr. Eames murmurs at turn 2, and has nothing new to say at turn 6.
    expect printed.count("── Turn 6 of 22") == 2 and printed.count("Mr. Eames murmurs") == 2
  })
}

// What the letters quote

test "the General and Mrs. Fitch know nothing of what only the Captain heard" with scenarios {
  with_game(() => {
    printed = transcript("", "wait 2\nexplain\nwait all\n")
    expect printed.contains("Miss Bell catches “… that I gave Mr. Dacre …”")
    expect printed.contains("Mrs. Fitch murmurs, “You may tell me anything")
    expect not printed.contains("Mrs. Fitch murmurs, “Miss Bell!")
    expect printed.contains("Report on last night's action.\n\n  Heard nothing. Capital evening.")
  })
}

test "Mr. Eames still wonders at a scrap, though a later one was cleared up" with scenarios {
  with_game(() => {
    printed = transcript("", "praise\nwait 4\ndeny\nwait 4\ndeny\nwait all\n")
    expect printed.contains("“… well.” Your confusion in my presence was very natural.")
  })
}

// Mrs. Fitch, Miss Bell and Lady Crewe each overhear all of the first, and a scrap of the second.
test "nobody asks for the rest of a secret that they overheard in full" with scenarios {
  with_game(() => {
    printed = evening("--dance magpie", "secret\nwait 18\nsecret\n")
    expect printed.contains(
      "Mrs. Fitch catches “I know your secret, and I shall tell it …” and very"
    )
    expect printed.contains("dear Miss Hartley, I had not one thing worth repeating")
    expect printed.contains("Dearest Nell, We had hardly a word together")
    expect printed.contains("the following. You troubled me with little conversation.")
  })
}

test "Lady Crewe quotes the words that gave her niece away, and not a later echo" with scenarios {
  with_game(() => {
    printed = evening("--dance magpie", "explain\nwait 5\nexplain\nwait all\n")
    expect printed.contains("Lady Crewe catches “The love letter that I gave Mr. Dacre …”")
    expect printed.contains("was from Miss Bell.” I had wondered what became of my")
  })
}

test "an aunt who missed the name takes the love letter for yours" with scenarios {
  with_game(() => {
    printed = evening("--dance aunt", "explain\nwait all\n")
    expect printed.contains(
      "“The love letter that I gave Mr. Dacre …” In my day a young lady received such things, and "
        + "burned them. My niece is off her food."
    )
  })
}

// The Captain

test "a Captain who caught only the end of the declaration writes as one spurned" with scenarios {
  with_game(() => {
    printed = evening("--dance haste", "wait\nlove\nwait all\n")
    expect printed.contains(
      "“… anyone but you.” That is clear enough for any sailor. You have told"
    )
  })
}

test "a Captain who has heard the declaration whole doesn't wait for the rest of it"
    with scenarios {
  with_game(() => {
    printed = evening("--dance haste", "wait 2\nlove\nlove\nwait all\n")
    expect printed.contains("“I could never love …” Then I was wrong to hope. You have told")
  })
}

test "a Captain who is begged to stay does, though he is still mistaken" with scenarios {
  with_game(() => {
    printed = evening("--dance haste", "wait 11\ndeny\nwait 7\nbeg\n")
    expect printed.contains("There is much about Mr. Dacre that I do not understand. But you asked")
    expect printed.ends_with(
      "* The Captain stays a week. Much may be said in a week, sitting down. "
        + "* Miss Bell's secret is safe, but the letters now go by the carrier. "
        + "* Mr. Eames is accepted by the fourth Miss Pratt. "
        + "The music has stopped, but the dance is not quite over."
    )
  })
}

test "a Captain who was told too early that he's loved stays, once he knows the truth"
    with scenarios {
  with_game(() => {
    printed = evening("--dance aunt", "wait 5\ndeny\nwait 2\nlove\nexplain\nwait all\n")
    expect printed.contains("“You said a thing before, when I could not believe it. I could now.”")
    expect printed.contains("I should like to walk with you somewhere without a band.")
    expect printed.contains("* The Captain stays a week.")
    expect printed.ends_with("The music has stopped, but the dance is not quite over.")
  })
}

test "you can win the Captain and still have to hear Mr. Eames out" with scenarios {
  with_game(() => {
    expect evening("--dance haste", "wait 8\ndeny\nexplain\nlove\nwait all\n").ends_with(
      "* You go down to the gate without your bonnet, and are married in June. "
        + "* Miss Bell's secret is safe, and you are still carrying the letters. "
        + "* Mr. Eames proposes for three hours, and takes your refusal as encouragement. "
        + "Happily danced, but for one long afternoon. "
        + "For a harder evening, ask for My Lady's Displeasure: --dance aunt"
    )
  })
}

// Miss Bell's fate

test "Mrs. Fitch keeps Miss Bell's secret once her own is safe" with scenarios {
  with_game(() => {
    printed =
      evening("--dance magpie", "wait 3\ndeny\ndeny\nwait 4\nexplain\nsecret\nlove\nwait all\n")
    expect printed.contains("Mrs. Fitch catches it all, and is, for a whole bar, silent.")
    expect printed.contains("As to Miss Bell, one good turn deserves another.")
    expect printed.contains("* Miss Bell's secret is safe, and you are still carrying the letters.")
    expect printed.ends_with("Handsomely danced. A bolder woman might have made it two weddings.")
  })
}

test "you no longer carry the letters once Mr. Dacre turns to the carrier" with scenarios {
  with_game(() => {
    printed = evening("", "wait 2\ndeny\nwait all\n")
    expect printed.contains("I had better send the next by the carrier.")
    expect printed.contains("Miss Bell's secret is safe")
    expect not printed.contains("you are still carrying the letters")
  })
}

test "an unwilling aunt who hears it from you sends Miss Bell away, whatever the Captain does"
    with scenarios {
  (input, verdict) = each(
    (
      "wait 2\nexplain\nwait 5\ndeny\nexplain\nwait 2\nlove\nwait all\n",
      "You have your happiness, and your friend has paid for it.",
    ),
    ("explain\nwait 5\nexplain\nwait all\n", "It might have been better to sit this one out."),
  )
  with_game(() => {
    printed = evening("--dance magpie", input)
    expect printed.contains("Lady Crewe murmurs, “My niece, and a fortune hunter!")
    expect printed.contains("sent to Caithness, on the strength of what her aunt heard you say.")
    expect printed.ends_with(verdict)
  })
}

// She is persuaded in the first two evenings, and frightened in the third.
test "a willing aunt consents, though it's Mrs. Fitch who tells her" with scenarios {
  (dance, input, verdict) = each(
    (Dance.magpie, "vouch\nwait 8\nexplain\n", "You have made a match, though not your own."),
    (
      :aunt,
      "vouch\nwait 4\nexplain\ndeny\nwait 6\nlove\n",
      "Two weddings, and Mrs. Fitch takes the credit for one.",
    ),
    (:haste, "secret\nwait 11\nexplain\n", "You have made a match, though not your own."),
  )
  with_game(() => {
    printed = evening("--dance {dance.name}", input + "wait all\n")
    expect printed.contains("My niece is off her food.")
    expect printed.contains(
      "* Mrs. Fitch tells Lady Crewe over the muffins, and is vexed to find her willing. "
        + "Miss Bell marries Mr. Dacre. *"
    )
    expect printed.contains(verdict)
  })
}

test "an aunt who was won over and then slighted still sends Miss Bell away" with scenarios {
  with_game(() => {
    printed = evening("--dance magpie", "vouch\nwait 7\npraise\nexplain\nwait all\n")
    expect printed.contains("over the muffins, and Miss Bell is sent to Caithness.")
    expect printed.ends_with("It might have been better to sit this one out.")
  })
}

test "people says that Lady Crewe can forgive a slight, and she does" with scenarios {
  with_game(() => {
    printed = evening("--dance haste", "people\npraise\nwait 13\nexplain\npraise\nvouch\n")
    expect printed.contains("“You dance shockingly …” and lowers the temperature of the room.")
    expect printed.contains("He may have my niece")
    expect printed.contains(
      "Lady Crewe Miss Bell's aunt and guardian. She suspects Mr. Dacre of hunting a fortune, and "
        + "she forgives a slight only for a whole compliment. Captain Ashby"
    )
  })
}

// One bride for Mr. Dacre

const release = "You have first to release him from an engagement that he cannot recall."

// Lady Crewe hears the secret from Mrs. Fitch in the last of these, and from you in the others.
test "a Mr. Dacre who is bound in honour is released before his wedding" with scenarios {
  (args, input, wedding) = each(
    ("", "secret\nwait 8\ndeny\nwait 4\nexplain\nlove\n", "with her aunt in the front pew."),
    ("--turns 18", "secret\nwait 3\nexplain\nwait 2\ndeny\nlove\nexplain\n", "the front pew."),
    ("--dance aunt", "wait 4\nvouch\nwait 10\nexplain\ndeny\n", "Miss Bell marries Mr. Dacre."),
  )
  with_game(() => {
    printed = evening(args, input)
    expect printed.contains("If I did, I am bound in honour, and very sorry.")
    expect printed.contains("{wedding} {release} * Mr. Eames")
  })
}

test "he needs no release after the whole denial, a mere declaration, or with no wedding"
    with scenarios {
  (dance, input, his_words, her_fate) = each(
    (Dance.magpie, "vouch\ndeny\nwait 2\nexplain\nwait 12\ndeny\n", "refuse me", "front pew."),
    (:magpie, "explain\nwait 1\nvouch\nwait 14\nlove\nwait all\n", "I am appalled", "front pew."),
    (:aunt, "wait 3\nexplain\nwait 13\ndeny\n", "bound in honour", "her aunt heard you say."),
  )
  with_game(() => {
    printed = evening("--dance {dance.name}", input)
    expect printed.contains(his_words) and printed.contains("{her_fate} * Mr. Eames")
  })
}

// She hears of the engagement before the secret in the first evening, and after it in the second.
test "Lady Crewe takes back the teapot when she gives Mr. Dacre her niece" with scenarios {
  (dance, input) = each(
    (Dance.haste, "wait 15\ndeny\nvouch\nexplain\n"),
    (:magpie, "vouch\ndeny\nwait 2\nexplain\nwait 12\ndeny\n"),
  )
  with_game(() => {
    printed = evening("--dance {dance.name}", input)
    expect printed.contains("I shall send a very small teapot.")
    expect printed.contains(
      "You must give up Mr. Dacre, and the teapot. I have sent for him. He may have my niece, and "
        + "the small house by the mill. It will be understood that the match was my idea. Augusta"
    )
  })
}

test "her offer stands if she forbids the match, or has yet to hear of it" with scenarios {
  (input, closing) = each(
    ("wait 3\nexplain\nwait 13\ndeny\n", "My niece shall not throw herself away"),
    ("wait 4\nvouch\nwait 10\nexplain\ndeny\n", "My niece is off her food."),
  )
  with_game(() => {
    expect evening("--dance aunt", input).contains("I shall send a very small teapot. {closing}")
  })
}
