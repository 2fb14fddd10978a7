// Whole games, in which the real main has to print just what model.tests expects.
import server/scenarios
import ./cast { Guest }
import ./dances { Dance, Programme }
import ./helpers { programmes }
import ./main { transcript, with_game }
import ./model { Action, Model }
import ./prompts
import ./reading { unwrapped }
import ./remarks { Remark }

// Types the actions, dances to the end and opens the letters. All that's printed after the opening
// has to be what the model expects.
fn expect_as_modelled(programme: Programme, actions: [Action]) {
  var expected = List<Text>(), input = "", model = Model.new(programme)
  for action in actions + [Action.wait_to_end] + List.filled(Guest.all.size, Action.look) {
    input.add("{action.typed()}\n")
    expected += model.prompt()
    expected += model.reply(action)
  }

  expect model.has_read_all()
  expected += model.prompt()
  turns = if programme == programme.dance.in_full() { "" } else { " --turns {programme.last_turn}" }
  printed = transcript("--dance {programme.dance.name}{turns}", input)
  expect replies([printed])[1..] == replies(expected)[1..]
}

// Splits what's printed at each of the dance's prompts.
fn replies(lines: [Text]) -> List<Text> {
  printed = unwrapped(lines.map(line => line.replace("─", "")))
  printed.split_text(unwrapped(prompts.during_dance().lines)).map(reply => "{reply.trim()}")
}

test "any one remark, at any turn of any dance, goes as the model says" with scenarios {
  dance = each(Dance.all)
  remark = each(Remark.all)
  with_game(() => {
    for silent_turns in 0..dance.meetings().size {
      silence = List.filled(silent_turns, Action.wait(1))
      expect_as_modelled(
        dance.in_full(),
        silence + [Action.rehearse(remark), :say(remark), :hint_more],
      )
    }
  })
}

test "any evening goes as the model says" (dance: Dance, actions: List<Action>) with scenarios {
  with_game(() => expect_as_modelled(dance.in_full(), actions))
}

test "going back to any turn, from any prompt of the morning, goes as the model says"
    with scenarios {
  opened = List.filled(each(0, 3, 7), Action.look)
  danced: List<Action> = [:wait(4), :say(:explain), :say(:deny), :wait(2), :wait_to_end]
  with_game(() => {
    for turn in 1..=23 {
      expect_as_modelled(
        Dance.aunt.in_full(),
        danced + opened + [Action.back_to(turn), :back, :say(:love)],
      )
    }
  })
}

test "any remark near the end of a shortened dance goes as the model says" with scenarios {
  (programme, remark) = (each(programmes), each(Remark.all))
  last = programme.last_turn
  spoken: List<Action> = [:rehearse(remark), :say(remark), :hint_more]
  taken_back: List<Action> = [:back_to(last + 1), :back_to(last), :wait(4), :hint_more]
  with_game(() => {
    for silent_turns in last - 3..last {
      silence = List.filled(silent_turns, Action.wait(1))
      expect_as_modelled(programme, silence + spoken + taken_back)
    }
  })
}

test "any shortened evening goes as the model says" (pick: u8, actions: List<Action>)
    with scenarios {
  with_game(() => expect_as_modelled(programmes[Int(pick) % programmes.size], actions))
}
