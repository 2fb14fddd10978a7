// That a prospect never lies, stated of real play and the guests' real Minds. Playing edits a
// Ball, which a claim can't do, so the first two of these are ordinary functions and not lemmas.
part of search

// Nothing calls this. It states that no play does better than the prospect said: none earns what's
// out of reach, takes fewer remarks, or takes as few and wins the tie.
pub fn no_play_beats_it(ball: Ball, goal: Goal, choices: [Choice]) -> ProofOnly<Bool> {
  claim result

  spec start = Standing.of(ball)
  var played = copy ball, said = 0, first: Cue? = none
  for choice in choices {
    invariant played.turn() + played.upcoming.size == ball.turn() + ball.upcoming.size
    invariant 0 <= said <= played.turn() and (said == 0) == (first is none)
    invariant if first is some(cue) {
      ball.turn() <= cue.turn < ball.turn() + ball.upcoming.size
        and every more in 0..=played.upcoming.size {
          if can_earn(goal, Standing.of(played), played.upcoming, more) {
            can_earn_by(
              goal,
              start,
              ball.upcoming[cue.turn - ball.turn()..],
              said + more,
              cue.remark,
            )
          }
        }
    } else {
      Standing.of(played) == start
        and played.turn() >= ball.turn()
        and played.upcoming == ball.upcoming[played.turn() - ball.turn()..]
    }

    if played.is_over() { break }
    if choice is some(remark) {
      first = first else Cue { remark, turn: played.turn() }
      said += 1
      spec ready = played
      speak(edit played, remark)
      prove every more in 0..=played.upcoming.size {
        if can_earn(goal, Standing.of(played), played.upcoming, more) {
          can_earn_by(goal, Standing.of(ready), ready.upcoming, more + 1, remark)
            and can_earn(goal, Standing.of(ready), ready.upcoming, more + 1)
        }
      }
    } else {
      keep_silent(edit played)
    }
  }

  prove if first is not none and goal.is_met_by(Outcome.of(played)) {
    can_earn(goal, start, ball.upcoming, said)
  } by {
    if first is some(cue) {
      prove can_earn(goal, Standing.of(played), played.upcoming, 0)
      waiting_opens_no_way(goal, start, ball.upcoming, cue.turn - ball.turn())
    }
  }

  proof silence_changes_nothing(goal, start, ball.upcoming)
  promised = prospect(ball, goal)
  proof_only(
    not goal.is_met_by(Outcome.of(played)) or match promised {
      :earned => true
      :within_reach(count, next) => said > count
        or (said == count and first is some(cue) and next.is_no_later_than(cue.turn, cue.remark))
      :out_of_reach => false
    }
  )
}

// Nothing calls this. It states that beginning each next remark at its turn, and otherwise keeping
// silent, earns the goal in just the number of remarks that was first promised.
pub fn following_it_wins(take ball: Ball, goal: Goal) -> ProofOnly<Bool> {
  claim result

  var left: Size = match prospect(ball, goal) {
    :earned => 0
    :within_reach(count, _) => count
    :out_of_reach => return proof_only(true)
  }

  while left > 0 {
    invariant can_earn(goal, Standing.of(ball), ball.upcoming, left)
    invariant not can_earn(goal, Standing.of(ball), ball.upcoming, left - 1)

    :within_reach(count, next) = prospect(ball, goal) else return proof_only(false)
    prove count == left
    spec asked = ball
    while ball.turn() < next.turn {
      invariant asked.turn() <= ball.turn() <= next.turn
      invariant Standing.of(ball) == Standing.of(asked)
      invariant ball.upcoming == asked.upcoming[ball.turn() - asked.turn()..]

      keep_silent(edit ball)
    }

    proof waiting_opens_no_way(goal, Standing.of(asked), asked.upcoming, next.turn - asked.turn())
    spec ready = ball
    speak(edit ball, next.remark)
    prove not can_earn_by(goal, Standing.of(ready), ready.upcoming, left - 1, next.remark)
    left -= 1
  }

  proof silence_changes_nothing(goal, Standing.of(ball), ball.upcoming)
  while not ball.is_over() { keep_silent(edit ball) }

  proof_only(goal.is_met_by(Outcome.of(ball)))
}

fn speak(edit ball: Ball, remark: Remark) {
  proved require not ball.is_over()
  spec turns = min(remark.pieces.size, (old ball).upcoming.size)
  claim ball.upcoming == (old ball).upcoming[turns..] and ball.turn() == (old ball).turn() + turns
  claim Standing.of(ball) == Standing.of(old ball).after(effect_at((old ball).upcoming, remark))

  spec before = ball
  utterance = ball.say(remark)
  proof keeps_up(before, remark, utterance.meetings, ball)
}

fn keep_silent(edit ball: Ball) {
  proved require not ball.is_over()
  claim ball.upcoming == (old ball).upcoming[1..] and ball.turn() == (old ball).turn() + 1
  claim Standing.of(ball) == Standing.of(old ball)

  _ = ball.wait()
}

proof fn silence_changes_nothing(goal: Goal, standing: Standing, meetings: [Meeting]) {
  claim can_earn(goal, standing, meetings, 0) == standing.earns(goal)

  if not meetings.is_empty() { silence_changes_nothing(goal, standing, meetings[1..]) }
}

proof fn waiting_opens_no_way(goal: Goal, standing: Standing, meetings: [Meeting], turns: Int) {
  require 0 <= turns <= meetings.size
  claim every remarks: Int {
    if can_earn(goal, standing, meetings[turns..], remarks) {
      can_earn(goal, standing, meetings, remarks)
    }
  }

  if turns > 0 {
    waiting_opens_no_way(goal, standing, meetings[1..], turns - 1)
  }
}
