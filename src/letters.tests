import ./ball { Ball }
import ./dances { Dance }
import ./hearing { hears }
import ./helpers {
  Caught, differences, has_every_piece, hearings, histories, mind, play_choices, snatch, wait_until,
}
import ./reading { unwrapped }
import ./remarks { Choice, Remark, Snatch }

test "a letter quotes just what its writer caught" {
  expect letter(mind(:gore, [(:deny, "-M"), (:explain, "M--")])) == [
    "Madam. Report on last night's action.",
    "“… I am to marry Mr. Dacre.” Marrying the baker, eh? Sound man. Good loaf.",
    "“The love letter …” Remainder of message lost. Messenger presumed shot.",
    "No casualties. Am sending a brace of pheasants.",
    "Gore",
  ]
}

test "one who caught nothing quotes nothing" {
  expect not letter(mind(each(Guest.all), [])).join(" ").contains("“")
}

test "the letters tell what their writers resolved" {
  expect letter(mind(:crewe, [(:explain, "ooo")])).join(" ").contains("Caithness")
  expect letter(mind(:crewe, [(:explain, "ooo"), (:vouch, "oo")])).join(" ").contains("He may have")
  expect letter(mind(:fitch, [(:explain, "ooo")])).join(" ").contains("such a thing to tell")
  expect letter(mind(:fitch, [(:explain, "ooo"), (:secret, "MMM")]))
    .join(" ")
    .contains("not breathe")
  expect letter(mind(:eames, [])).join(" ").contains("nine heads")
  expect letter(mind(:eames, [(:beg, "-M")])).join(" ").contains("Misses Pratt")
}

test "a letter is the same as if all that its writer couldn't hear had been left unsaid" (
  dance: Dance,
  choices: List<Choice>,
  writer: Guest,
) {
  var ball = Ball.new(dance.in_full()), quieter = Ball.new(dance.in_full())
  for choice in choices {
    if ball.is_over() { break }
    if choice is some(remark) {
      if ball.say(remark).meetings.any(meeting => hears(meeting, writer)) {
        _ = quieter.say(remark)
      }
    } else {
      _ = ball.wait()
    }

    wait_until(edit quieter, ball.turn())
  }

  expect letter(ball.mind(writer)) == letter(quieter.mind(writer))
}

fn written(writer: Guest, caught: Caught) -> Text { letter(mind(writer, caught)).join(" ") }

test "each writer comments in their own voice, and signs their own name" {
  (writer, comment, name) = each(
    (Guest.bell, "it did me good", "Lucy"),
    (:dacre, "refuse me with more pleasure", "Edward Dacre"),
    (:gore, "Not marrying the baker.", "Gore"),
    (:eames, "for whose ear", "Eames, M.A."),
    (:fitch, "How provoking!", "Maria Fitch"),
    (:crewe, "I had not chosen the teapot.", "Augusta Crewe"),
    (:ashby, "land cried", "John Ashby"),
  )
  expect written(writer, [(:deny, "MM")]).contains(comment)
  expect written(writer, [(:deny, "MM")]).ends_with(name)
}

test "a Captain who isn't won says which half of the story he lacks" {
  expect written(:ashby, []).contains("the most fortunate man alive")
  expect written(:ashby, [(:deny, "oo")]).contains("nothing that I heard explains it")
  expect written(:ashby, [(:explain, "ooo")]).contains("letter or no letter")
  expect written(:ashby, [(:beg, "MM")]).contains("that I do not understand")
  expect written(:ashby, [(:deny, "oo"), (:explain, "ooo"), (:beg, "MM")])
    .contains("without a band")
}

test "the lovers take alarm only at what they caught" {
  expect written(:bell, [(each(Remark.deny, :vouch), "-o")]).contains("not be at home to you")
  expect written(:bell, [(each(Remark.deny, :vouch), "oo")]).contains("Come soon")
  expect written(:dacre, [each((Remark.deny, "-o"), (:love, "MM"))]).contains("by the carrier")
  expect written(:dacre, [(each(Remark.deny, :love), "oo")]).contains("eleven pages")
}

test "Mrs. Fitch has nothing to tell or to keep, unless she heard it" {
  expect written(:fitch, [(:secret, each("MMM", "M--", "ooo"))]).contains("nothing at all to tell")
}

// All that bears on whom Lady Crewe expects Mr. Dacre to marry.
const news_of_dacre: Caught = [
  (:deny, "-o"),
  (:deny, "oo"),
  (:explain, "ooo"),
  (:vouch, "oo"),
  (:vouch, "-o"),
  (:praise, "M-"),
  (:secret, "M--"),
]

test "Lady Crewe takes Mr. Dacre back just when her letter would give him to both of you" {
  words = unwrapped(letter(mind(:crewe, List.filled_by(4, _ => each(news_of_dacre)))))
  is_yours = words.contains("I shall send a very small teapot.")
  is_her_nieces = words.contains("He may have my niece")
  expect words.contains("You must give up Mr. Dacre") == (is_yours and is_her_nieces)
  expect words.contains("I have sent for Mr. Dacre.") == (not is_yours and is_her_nieces)
}

test "no letter wonders at a remark that its writer caught whole, earlier or later" {
  (writer, remark) = (each(Guest.all), each(Remark.all))
  other: Remark = if remark == :deny { :vouch } else { :deny }
  other_scrap = "“{other.pieces[0]} …” {on_a_scrap(writer)}"
  for whole in hearings(remark) {
    if not has_every_piece(remark, whole) { continue }
    for part in hearings(remark) {
      both: Caught = [(remark, whole), (remark, part)]
      for caught in [both, both.reversed()] {
        words = written(writer, caught)
        expect not words.contains(on_a_scrap(writer))
        expect words.contains("“") or words == written(writer, [])
        expect written(writer, [(other, "o-")] + caught).contains(other_scrap)
      }
    }
  }
}

const outsiders = Guest.all.filter(guest => guest is not :bell | :dacre)

// The ways in which the guests speak of Miss Bell, her aunt or her secret.
const allusions = ["bell", "lucy", "niece", "mouse", "aunt", "ladyship", "her secret", "caithness"]

// The name alone is a scrap. It can be quoted, but it tells the writer nothing.
fn expect_discretion(writer: Guest, caught: [Snatch]) {
  named = caught.filter(heard => heard.remark == :explain and heard.has(2))
  words = unwrapped(letter(Mind.of(writer, caught)))
  if named.is_empty() { expect not words.contains("Miss Bell") }

  unquoted = words.split_text("”").map(passage => passage.cut_text("“").0).join("")

  // Lady Crewe says this when she knows nothing.
  own_words = unquoted.replace("My niece is off her food.", "").lower_ascii()
  expect allusions.any(allusion => own_words.contains(allusion))
    == named.any(heard => heard.has(0) or heard.has(1))
}

test "a letter betrays Miss Bell just when its writer caught her name in the explanation" {
  (writer, remark) = (each(outsiders), each(Remark.all))
  expect_discretion(writer, [])
  for pieces in hearings(remark) {
    heard = snatch(writer, remark, pieces)
    expect_discretion(writer, [heard])
    for explained in ["o--", "-o-", "--o", "oo-", "o-o", "-oo", "ooo"] {
      expect_discretion(writer, [snatch(writer, :explain, explained), heard])
    }
  }
}

test "after any evening, only those who caught Miss Bell's name betray her" (
  dance: Dance,
  choices: List<Choice>,
) {
  ball = play_choices(dance.in_full(), choices)
  for writer in outsiders { expect_discretion(writer, ball.snatches(writer)) }
}

// Checks each quotation, and puts in its place a label for what the paragraph should answer to.
fn labelled_letter(writer: Mind) -> List<Text> {
  var parts: List<(Str, Text)> = [("greeting", "")]
  for belief in writer.beliefs { parts.push((belief.notion.name, belief.snatch.quoted())) }
  if writer.last_scrap is some(scrap) { parts.push(("scrap", scrap.quoted())) }
  if parts.size == 1 { parts.push(("silence", "")) }
  parts += [("closing", ""), ("signature", "")]
  paragraphs = letter(writer)
  expect paragraphs.size == parts.size
  List.filled_by(parts.size, at => {
    (label, quotation) = parts[at]
    expect paragraphs[at].starts_with(quotation)
    unwrapped(["{label}:", paragraphs[at].trim_prefix(quotation)])
  })
}

const approved_letters: [u8] = embed "golden/letters.txt"

test "however a remark is caught, the letter has the approved words for what was concluded" {
  writer = each(Guest.all)
  thinks_you_engaged: Caught = [(:deny, "-M"), (:explain, "MMM")]
  var lines = List<Text>()
  for earlier in histories + [thinks_you_engaged] {
    for remark in Remark.all {
      for pieces in hearings(remark) {
        for line in labelled_letter(mind(writer, earlier + [(remark, pieces)])) {
          lines.push_unique(line)
        }
      }
    }
  }

  expect differences(writer, lines, approved_letters) == []
}
