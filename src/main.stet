// A Word Between Figures: a conversation in the course of a country dance.
import ./dances { Dance }

fn main() {
  for meeting in Dance.haste.meetings() {
    Console.print("{meeting.step.call} {meeting.partner().title} takes your hand.")
  }
}
