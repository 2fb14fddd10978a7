// What the player can type.
import ./remarks { Remark }

pub type Turns = Int where it >= 1  // A length of time.
pub type TurnNumber = Int where it >= 1

pub type Command =
  | say(Remark)
  | rehearse(Remark)
  | wait(Turns)
  | wait_to_end
  | back
  | back_to(TurnNumber)
  | hint
  | hint_more
  | look
  | card
  | remarks
  | people
  | help
  | quit

// These work in the morning too.
pub fn Command.is_second_thought(self) -> Bool { self is :back | :back_to(_) | :hint | :hint_more }

fn parse_remark(word: Str) -> Remark? {
  number = word.to_int() else return Remark.from_name(word)
  if 1 <= number <= Remark.all.size { Remark.all[number - 1] } else { none }
}

pub fn parse(line: Str) -> Command? {
  lower = line.lower_ascii()
  match lower.words().list() {
    [] | ["look" | "l"] => :look
    ["card" | "c"] => :card
    ["remarks" | "r"] => :remarks
    ["people" | "p"] => :people
    ["help" | "h" | "?"] => :help
    ["quit" | "q"] => :quit
    ["wait" | "w"] => :wait(1)
    ["wait" | "w", "all"] => :wait_to_end
    ["wait" | "w", count] => :wait(try Turns.of(try count.to_int()))
    ["back" | "undo"] => :back
    ["back", "to", turn] => :back_to(try TurnNumber.of(try turn.to_int()))
    ["hint"] => :hint
    ["hint", "more"] => :hint_more
    ["try" | "t", remark] => :rehearse(try parse_remark(remark))
    ["say", remark] | [remark] => :say(try parse_remark(remark))
    else => none
  }
}

expect parse(each("3", "love", "say 3", "  Say  LOVE ")) == :say(:love)
expect parse(each("try 7", "t secret")) == :rehearse(:secret)
expect parse(each("w", "wait", "wait 1")) == :wait(1)
expect parse("w all") == :wait_to_end
expect parse(each("back", "undo")) == :back
expect parse(" Back  to 7") == :back_to(7)
expect parse("hint") == :hint and parse("Hint more") == :hint_more
expect parse("") == :look
expect parse(each("0", "8", "-9223372036854775808", "say", "try", "love him", "héllo")) is none
expect parse(each("wait 0", "wait -1", "wait x", "wait 99999999999999999999")) is none
expect parse(each("back 7", "back to", "back to 0", "back to -1", "undo to 7", "b")) is none
expect parse(each("more", "hint 2", "hint more more")) is none
