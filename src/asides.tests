import ./cast { Guest }
import ./helpers { mind }
import ./remarks { Remark }

fn murmur(guest: Guest, caught: [(Remark, Str)]) -> Text { aside(mind(guest, caught)) }

test "the Captain's murmur says how much he has been told" {
  cleared: List<(Remark, Str)> = [(:deny, "oo"), (:explain, "ooo")]
  expect murmur(:ashby, []).starts_with("I understand that I am to wish you joy")
  expect murmur(:ashby, [(:deny, "oo")]).starts_with("Not engaged!")
  expect murmur(:ashby, [(:deny, "-o")]).starts_with("So I have it from your own lips.")
  expect murmur(:ashby, [(:explain, "ooo")]).starts_with("Her letter!")
  expect murmur(:ashby, [(:explain, "oo-")]).starts_with("I know what it was.")
  expect murmur(:ashby, [(:love, "MM")]).starts_with("Keep such speeches")
  expect murmur(:ashby, [(:love, "-M")]).starts_with("You have been very plain")
  expect murmur(:ashby, [(:love, "MM"), (:deny, "oo"), (:explain, "ooo")]).ends_with("I could now.")
  expect murmur(:ashby, cleared).starts_with("I have been a great fool.")
  expect murmur(:ashby, cleared + [(:beg, "MM")]).starts_with("I will stay.")
  expect murmur(:ashby, cleared + [(:love, "MM")]).contains("no use for a seat on the coach")
}

test "Lady Crewe speaks of her niece's match only once she has heard of it" {
  expect murmur(:crewe, []).starts_with("They tell me that your Mr. Dacre")
  expect murmur(:crewe, [(:vouch, "oo")]).starts_with("So the young man is honest.")
  expect murmur(:crewe, [(:explain, "ooo")]).starts_with("My niece, and a fortune hunter!")
  expect murmur(:crewe, [(:explain, "ooo"), (:vouch, "oo")]).contains("might have done worse")
  expect murmur(:crewe, [(:praise, "M-")]).starts_with("I danced at Court")
  expect murmur(:crewe, [(:praise, "M-"), (:secret, "M--")]).ends_with("very obliging.")
}

test "Mrs. Fitch names Miss Bell only once she has heard the name" {
  expect murmur(:fitch, [(:explain, each("oo-", "o--"))]).starts_with("You may tell me anything")
  expect murmur(:fitch, [(:explain, "ooo")]).starts_with("Miss Bell!")
  expect murmur(:fitch, [(:explain, "ooo"), (:secret, "MMM")]).starts_with("You are a good girl.")
  expect murmur(:fitch, [(:secret, "M--")]).starts_with("Two can play")
}

test "the others murmur of what they caught" {
  expect murmur(:bell, []).starts_with("This is all my fault.")
  expect murmur(:bell, [(:deny, "-o")]).ends_with("not to keep him!")
  expect murmur(:bell, [(:vouch, "-o")]).ends_with("He cannot do sums.")
  expect murmur(:bell, [(:explain, "ooo")]).ends_with("mind who is near!")
  expect murmur(:dacre, []).starts_with("People will keep congratulating me.")
  expect murmur(:dacre, [each((Remark.deny, "-o"), (:love, "MM"))]).ends_with("frightful mistake.")
  expect murmur(:dacre, [(:vouch, "-o")]) == "I had thought you my friend."
  expect murmur(:dacre, [(:vouch, "oo")]).starts_with("That was kind.")
  expect murmur(:eames, []).ends_with("with a Question.")
  expect murmur(:eames, [(:deny, "-o")]).starts_with("I forgive you")
  expect murmur(:eames, [(each(Remark.love, :beg, :praise), "MM")]).starts_with("Say no more!")
  expect murmur(:gore, [(:deny, "M-")]).ends_with("It seldom gets in.")
  expect murmur(:gore, [(:deny, "MM")]).starts_with("Caught some of that.")
  expect murmur(:gore, [(:love, "MM")]).starts_with("At my age!")
}
