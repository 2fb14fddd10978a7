import server/scenarios
import ./main { evening, transcript, with_game }

const another_way = "\nAnother way? Type back, back to N, hint or quit.\n"

pub fn letter_prompt(writer: Guest) -> Text {
  "\nThe morning brings a letter from {writer.title}. Press Enter to open it.\n"
}

test "each letter waits to be opened, and the rest can be left" with scenarios {
  with_game(() => {
    printed = transcript("", "wait all\n\n\nquit\n")
    expect printed.count("── From ") == 2
    expect not printed.contains("What came of it")
  })
}

test "once the input has ended, the letters come without a pause" with scenarios {
  with_game(() => {
    printed = transcript("", "wait all\n\n")
    expect printed.count("Press Enter") == 2
    expect printed.count("── From ") == 7
    expect printed.ends_with("So much was left unsaid.\n")
  })
}

test "a hint in the morning brings the same prompt again" with scenarios {
  (opened, prompt) = each((1, letter_prompt(:dacre)), (7, "{another_way}"))
  with_game(() => {
    input = "wait all\n{"\n".repeat(opened)}{each("hint", "hint more")}\nquit\n"
    expect transcript("--dance aunt", input).ends_with(
      "{prompt}\nA perfect figure was last within reach at turn 2. The Captain was last within\n"
        + "reach at turn 11.\n{prompt}"
    )
  })
}

test "going back at a letter resumes the dance, and the letters then start again" with scenarios {
  with_game(() => {
    printed = transcript("", "wait 21\nlove\n\nback to 23\n\nback\nwait\n\nquit\n")
    second = letter_prompt(:dacre)
    expect printed.contains("{second}\nYou have not danced turn 23.\n{second}\n── From Mr. Dacre")
    expect printed.contains(
      "{letter_prompt(:gore)}\nYou think better of it, and are back at turn 22.\n\n── Turn 22 of"
    )
    expect printed.count("── From Miss Bell") == 2 and printed.ends_with(second)
  })
}

test "after the epilogue, other lines bring the question again until you quit" with scenarios {
  with_game(() => {
    ending = each("", "quit\nback\n")
    printed = transcript("", "wait all\n{"\n".repeat(7)}\nlove\nhelp\nback 7\n{ending}")
    expect printed.ends_with("So much was left unsaid.\n{another_way.repeat(5)}")
  })
}

test "a lost evening can be won after its epilogue" with scenarios {
  with_game(() => {
    lost = "wait all\n{"\n".repeat(7)}"
    printed = evening("--dance haste", "{lost}back to 12\ndeny\nwait 2\nexplain\nvouch\nlove\n")
    expect printed.contains("left unsaid. {another_way.trim()} You think better of it")
    expect printed.contains("A perfect figure.") and printed.count("Another way?") == 1
  })
}
