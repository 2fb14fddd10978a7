// These tests run the real main on a simulated machine. So do those in lengths.tests, post.tests,
// evenings.tests and against_model.tests, which share the helpers here.
import server/scenarios { becomes_true, run_command, start_command }
import ./reading { unwrapped }

pub fn with_game(scene: fn()) { scenarios.run(main, autostart: false, scene) }

// Plays a game that has to end without an error, and returns just what it printed.
pub fn transcript(args: Str, input: [u8]) -> Text {
  result = run_command(args, input: input)
  expect result.exit_code == 0 and result.stderr == ""
  result.stdout
}

// The same, joined into one line, so that it doesn't matter where it was wrapped.
pub fn evening(args: Str, input: Str) -> Text { unwrapped([transcript(args, input)]) }

// The options

test "the dance is chosen on the command line" with scenarios {
  with_game(() => {
    expect transcript("--dance magpie", "").contains("Turn 1 of 23: Great ring")
    expect run_command("--dance waltz").exit_code == 2
  })
}

test "--help describes --turns, which has no short form" with scenarios {
  with_game(() => {
    expect evening("--help", "").contains("--turns N stop the dance after")
    expect run_command("-t 18").exit_code == 2
  })
}

// The main loop

test "each line is answered before the next is read" with scenarios {
  with_game(() => {
    game = start_command("")
    expect becomes_true(1s, () => game.stdout().ends_with("help, quit\n"))
    expect game.stdout().contains("Turn 1 of 22")
    game.type_text("wait 2\n")
    expect becomes_true(1s, () => game.stdout().contains("Turn 3 of 22"))
    game.type_text("quit\n")
    expect game.wait_for_exit(1s) == 0
  })
}

test "short forms and loose typing get the same replies as the commands in full" with scenarios {
  with_game(() => {
    short = transcript("-d aunt", "?\nr\nt 4\nw 2\n  Say  EXPLAIN \nl\nc\n4\npirouette\nw\n")
    in_full = "help\nremarks\ntry beg\nwait 2\nexplain\nlook\ncard\nbeg\npirouette\nwait\nquit\n"
    expect short == transcript("--dance aunt", in_full)
    expect short.contains("Lady Crewe would catch “I beg you will not go away and forget me.”")
    expect short.contains("Ashby catches it all, and glances at the clock as at an enemy.")
    expect short.count("── Turn 6 of 21") == 2 and short.contains("── Turn 9 of 21")
  })
}

test "mistakes and questions take no time" with scenarios {
  with_game(() => {
    input = concat(["dance\n0\nwait 23\n\nhelp\ncard\npeople\nremarks\ntry 2\n", [0xff, '\n']])
    printed = transcript("", input)
    expect printed.count("That is not a step") == 3
    expect printed.contains("The dance has only 22 turns left.")
    expect not printed.contains("Turn 2 of")
    expect printed.ends_with("You plead a headache, and send for your cloak.\n")
  })
}

test "quitting, or the end of the input, leaves the dance without the letters" with scenarios {
  with_game(() => {
    printed = transcript("", each("wait 21\n", "wait 21\nquit\nwait\n"))
    expect printed.ends_with("You plead a headache, and send for your cloak.\n")
  })
}

test "a whole evening, and the morning after" with scenarios {
  with_game(() => {
    printed = transcript("", "wait 8\nexplain\ndeny\nwait 3\nlove\nwait all\n")
    expect printed.count("── From ") == 7
    expect printed.contains("You go down to the gate")
    expect printed.contains("Handsomely danced.")
    expect printed.ends_with("--dance aunt\n")
    expect printed.lines().all(line => line.char_count() <= 80)
  })
}
