import server/scenarios { run_command }
import ./main { transcript, with_game }
import ./post { letter_prompt }

// Returns the one line that's printed.
fn refusal(args: Str) -> Text {
  result = run_command(args, input: "hint\n")
  expect result.exit_code == 2 and result.stdout == ""
  expect result.stderr.lines().size == 1 and result.stderr.contains("--turns")
  result.stderr
}

test "a dance can be shortened as far as it can still be won, and not lengthened" with scenarios {
  (dance, fewest, most) = each(("haste", 18, 22), ("aunt", 15, 21), ("magpie", 19, 23))
  with_game(() => {
    for turns in List.filled_by(26, at => at - 1) + [Int.min_value(), Int.max_value()] {
      args = "--dance {dance} --turns {turns}"
      if fewest <= turns <= most {
        printed = transcript(args, "hint\nwait all\n")
        expect printed.contains("── Turn 1 of {turns}: ")
        expect printed.contains("A perfect figure is within reach")
        expect printed.ends_with("So much was left unsaid.\n")
      } else {
        expect refusal(args).contains("--turns has to be from {fewest} to {most} ")
      }
    }
  })
}

test "a length is refused though the Captain alone could be won in it" with scenarios {
  with_game(() => {
    expect refusal("--dance aunt --turns 14").contains("from 15 to 21")
  })
}

test "a length that isn't a whole number is a wrong option" with scenarios {
  value = each("soon", "18.5", "", "--dance aunt", "99999999999999999999")
  with_game(() => { _ = refusal("--turns {value}") })
}

test "giving the full length is the same as leaving it out" with scenarios {
  (dance, length) = each(("haste", 22), ("aunt", 21), ("magpie", 23))
  with_game(() => {
    input = "hint more\nwait 20\nexplain\n"
    expect transcript("--dance {dance} --turns {length}", input)
      == transcript("--dance {dance}", input)
  })
}

test "a shortened dance can be won in a new way" with scenarios {
  with_game(() => {
    input = "hint more\nsecret\nwait 3\nexplain\nwait 2\ndeny\nlove\nexplain\n"
    printed = transcript(each("--turns 18", "--dance haste --turns 18"), input)
    expect printed.contains("── Turn 1 of 18: Grand chain ─")
    expect printed.contains("within reach, in 5 more remarks. Begin secret at turn 1.")
    expect printed.ends_with(
      "A perfect figure. It could not have been better danced.\n\n"
        + "For a harder evening, ask for My Lady's Displeasure: --dance aunt\n"
    )
  })
}

test "the fiddles can stop in the middle of a figure, and of a sentence" with scenarios {
  with_game(() => {
    printed = transcript("--turns 16 --dance aunt", "wait 14\nexplain\n")
    expect printed.contains("“that I gave Mr. Dacre”\n  (the dance is over)  “was from Miss Bell.”")
    expect printed.contains("and the carriages are called.\n{letter_prompt(:bell)}")
    expect printed.count("── From ") == 7
    expect printed.contains("Miss Bell's secret is safe")
    expect printed.ends_with("So much was left unsaid.\n")
  })
}

test "going back from the morning finds no turn after the last" with scenarios {
  with_game(() => {
    input = "wait all\nhint\nback to 21\nback to 20\ncard\nquit\n"
    printed = transcript("--dance magpie --turns 20", input)
    expect printed.contains("at turn 3. The Captain was last within\nreach at turn 4.\n")
    expect printed.contains("You have not danced turn 21.")
    expect printed.contains("are back at turn 20.\n\n── Turn 20 of 20: Grand chain ─")
    expect printed.count("  > 20  Grand chain        gentle  General Gore   Fitch\n\nSay 1") == 2
  })
}
