test "each word that the game offers, and its first letter, is the command that it names" {
  (word, command) = each(
    ("look", Command.look),
    ("card", :card),
    ("remarks", :remarks),
    ("people", :people),
    ("help", :help),
    ("quit", :quit),
    ("wait", :wait(1)),
  )
  expect parse(each(word, word[..1])) == command
}

test "a line takes time only if it's exactly a remark or a wait" {
  words = ["wait", "w", "all", "say", "try", "t", "3", "8", "0", "love", "card", "x", ""]
  line = [each(words), each(words), each(words)].filter(word => word != "").join(" ")
  timed = ["3", "love", "say 3", "say love"]
  waits = ["", " all", " 3", " 8"]
  expect (parse(line) is some(:say(_) | :wait(_) | :wait_to_end))
    == (timed.has(line) or waits.any(rest => line == "wait{rest}" or line == "w{rest}"))
}

test "a letter that's dropped, doubled or changed makes a line that isn't understood" {
  word = each(Remark.all.map(remark => remark.name) + ["wait"])
  at = each(0..word.size)
  expect parse(word[..at] + each("", word[at..at + 1].repeat(2), "z") + word[at + 1..]) is none
}
