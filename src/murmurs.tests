import ./cast { Guest }
import ./helpers { Caught, mind }
import ./remarks { Remark }

fn murmured(guest: Guest, caught: Caught) -> Text { murmur(mind(guest, caught)) }

test "the Captain's murmur says how much he has been told" {
  cleared: Caught = [(:deny, "oo"), (:explain, "ooo")]
  expect murmured(:ashby, []).starts_with("I understand that I am to wish you joy")
  expect murmured(:ashby, [(:deny, "oo")]).starts_with("Not engaged!")
  expect murmured(:ashby, [(:deny, "-o")]).starts_with("So I have it from your own lips.")
  expect murmured(:ashby, [(:explain, "ooo")]).starts_with("Her letter!")
  expect murmured(:ashby, [(:explain, "oo-")]).starts_with("I know what it was.")
  expect murmured(:ashby, [(:love, "MM")]).starts_with("Keep such speeches")
  expect murmured(:ashby, [(:love, "-M")]).starts_with("You have been very plain")
  expect murmured(:ashby, [(:love, "MM"), (:deny, "oo"), (:explain, "ooo")])
    .ends_with("I could now.")
  expect murmured(:ashby, cleared).starts_with("I have been a great fool.")
  expect murmured(:ashby, cleared + [(:beg, "MM")]).starts_with("I will stay.")
  expect murmured(:ashby, cleared + [(:love, "MM")]).contains("no use for a seat on the coach")
}

test "Lady Crewe speaks of her niece's match only once she has heard of it" {
  expect murmured(:crewe, []).starts_with("They tell me that your Mr. Dacre")
  expect murmured(:crewe, [(:vouch, "oo")]).starts_with("So the young man is honest.")
  expect murmured(:crewe, [(:explain, "ooo")]).starts_with("My niece, and a fortune hunter!")
  expect murmured(:crewe, [(:explain, "ooo"), (:vouch, "oo")]).contains("might have done worse")
  expect murmured(:crewe, [(:praise, "M-")]).starts_with("I danced at Court")
  expect murmured(:crewe, [(:praise, "M-"), (:secret, "M--")]).ends_with("very obliging.")
}

test "Mrs. Fitch names Miss Bell only once she has heard the name" {
  expect murmured(:fitch, [(:explain, each("oo-", "o--"))]).starts_with("You may tell me anything")
  expect murmured(:fitch, [(:explain, "ooo")]).starts_with("Miss Bell!")
  expect murmured(:fitch, [(:explain, "ooo"), (:secret, "MMM")]).starts_with("You are a good girl.")
  expect murmured(:fitch, [(:secret, "M--")]).starts_with("Two can play")
}

test "the others murmur of what they caught" {
  expect murmured(:bell, []).starts_with("This is all my fault.")
  expect murmured(:bell, [(:deny, "-o")]).ends_with("not to keep him!")
  expect murmured(:bell, [(:vouch, "-o")]).ends_with("He cannot do sums.")
  expect murmured(:bell, [(:explain, "ooo")]).ends_with("mind who is near!")
  expect murmured(:dacre, []).starts_with("People will keep congratulating me.")
  expect murmured(:dacre, [each((Remark.deny, "-o"), (:love, "MM"))])
    .ends_with("frightful mistake.")
  expect murmured(:dacre, [(:vouch, "-o")]) == "I had thought you my friend."
  expect murmured(:dacre, [(:vouch, "oo")]).starts_with("That was kind.")
  expect murmured(:eames, []).ends_with("with a Question.")
  expect murmured(:eames, [(:deny, "-o")]).starts_with("I forgive you")
  expect murmured(:eames, [(each(Remark.love, :beg, :praise), "MM")]).starts_with("Say no more!")
  expect murmured(:gore, [(:deny, "M-")]).ends_with("It seldom gets in.")
  expect murmured(:gore, [(:deny, "MM")]).starts_with("Caught some of that.")
  expect murmured(:gore, [(:love, "MM")]).starts_with("At my age!")
}
