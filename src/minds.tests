import ./helpers { Caught, mind }

fn notions(owner: Guest, caught: Caught) -> List<Notion> {
  mind(owner, caught).beliefs.map(belief => belief.notion)
}

fn sense(remark: Remark, pieces: Str) -> Notion? { notions(:crewe, [(remark, pieces)]).first() }

test "news is the same whether it's told or overheard, and half of it is often the opposite" {
  expect sense(:deny, each("MM", "oo", "Mo")) == :free
  expect sense(:deny, each("-M", "-o")) == :engaged
  expect sense(:deny, "M-") is none
  expect sense(:explain, each("MMM", "ooo", "o-o", "-oo")) == :bells_letter
  expect sense(:explain, each("MM-", "oo")) == :her_letter
  expect sense(:explain, each("M--", "-M-", "--M")) is none
  expect sense(:vouch, each("MM", "oo")) == :dacre_worthy
  expect sense(:vouch, each("-M", "-o")) == :dacre_mercenary
  expect sense(:vouch, "M-") is none
}

test "a personal remark belongs to whoever has your hand at the words that matter" {
  expect sense(:love, each("MM", "oM")) == :loved
  expect sense(:love, each("Mo", "oo")) == :loves_another
  expect sense(:love, each("M-", "o-", "M")) == :loves_nobody
  expect sense(:love, "-M") == :spurned
  expect sense(:love, "-o") is none
  expect sense(:beg, each("MM", "oM")) == :asked_to_stay
  expect sense(:beg, "-M") == :dismissed
  expect sense(:beg, each("M-", "Mo", "-o")) is none
  expect sense(:praise, each("MM", "Mo")) == :praised
  expect sense(:praise, "M-") == :insulted
  expect sense(:praise, each("oM", "-M", "o-")) is none
  expect sense(:secret, each("MMM", "Moo", "M-o")) == :secret_kept
  expect sense(:secret, each("M--", "MM-")) == :threatened
  expect sense(:secret, each("oMM", "-MM", "ooo")) is none
}

test "saying a thing again can mend it or spoil it, and a scrap does neither" {
  expect notions(:ashby, [(:deny, "-M"), (:deny, "MM")]) == [:free]
  expect notions(:ashby, [(:deny, "MM"), (:deny, "-M")]) == [:engaged]
  expect notions(:ashby, [(:deny, "MM"), (:deny, "M-")]) == [:free]
}

test "Miss Bell's secret can't be unheard" {
  expect notions(:fitch, [(:explain, "ooo"), (:explain, "MM-")]) == [:bells_letter]
}

test "the Captain believes a declaration only once he has both the denial and the explanation" {
  expect mind(:ashby, [(:deny, "oo"), (:explain, "ooo"), (:love, "MM")]).believes(:loved)
  expect mind(:ashby, [(:deny, "oo"), (:love, "MM"), (:explain, "ooo")]).believes(:trifled_with)
  expect mind(:ashby, [(:explain, "ooo"), (:love, "MM")]).believes(:trifled_with)
}

test "a broken sentence is a puzzle, but a whole one that's meant for another isn't" {
  expect mind(:bell, [(:praise, "-M")]).last_scrap?.quoted() == "“… well.”"
  expect mind(:bell, [(:praise, "oo")]).last_scrap is none
}

test "nobody puzzles over a scrap of something that they understood at another time" {
  expect mind(:ashby, [(:deny, "M-"), (:deny, "MM")]).last_scrap is none
  expect mind(:ashby, [(:deny, "MM"), (:deny, "M-")]).last_scrap is none
  expect mind(:ashby, [(:vouch, "M-"), (:deny, "MM")]).last_scrap is not none
}

test "a scrap that's cleared up leaves an earlier one still puzzling" {
  expect mind(:ashby, [(:vouch, "M-"), (:deny, "M-"), (:deny, "MM")]).last_scrap?.quoted()
    == "“Only a fool would say …”"
}

type Mark = to_me | overheard | missed

// Makes a snatch of the right length for its remark.
fn marked(owner: Guest, remark: Remark, marks: [Mark; 3]) -> Snatch {
  pieces = marks[..remark.pieces.size].map(mark => "Mo-"[Int(mark)..Int(mark) + 1]).join("")
  helpers.snatch(owner, remark, pieces)
}

test "a mind keeps the latest sense on each subject, and the latest scrap on any other" (
  owner: Guest,
  caught: List<(Remark, [Mark; 3])>,
) {
  snatches = caught.map(((remark, marks)) => marked(owner, remark, marks))
  var quoted = List<Snatch>(), scraps = List<Snatch>(), heard_in_full = List<Remark>()
  for at, snatch in reverse snatches {
    if plain_sense(owner, snatch) is none {
      has_gap = caught[at].1[..snatch.remark.pieces.size].has(:missed)
      if has_gap { scraps.push(snatch) } else { heard_in_full.push(snatch.remark) }
    } else if quoted.all(later => later.remark != snatch.remark) {
      was_named = snatches[..at].any(earlier => plain_sense(owner, earlier) == :bells_letter)
      if not (was_named and plain_sense(owner, snatch) == :her_letter) { quoted.insert(0, snatch) }
    }
  }

  concluded = Mind.of(owner, snatches)
  expect concluded.beliefs.map(belief => belief.snatch) == quoted
  cleared_up = quoted.map(understood => understood.remark) + heard_in_full
  expect concluded.last_scrap == scraps.first_where(scrap => not cleared_up.has(scrap.remark))
}

// In a pattern, `h` is a piece that was heard in either way, and `?` is any piece.
const meanings: List<(Remark, Str, Notion)> = [
  (:deny, "hh", :free),
  (:deny, "-h", :engaged),
  (:explain, "h?h", :bells_letter),
  (:explain, "-hh", :bells_letter),
  (:explain, "hh-", :her_letter),
  (:love, "hM", :loved),
  (:love, "ho", :loves_another),
  (:love, "h-", :loves_nobody),
  (:love, "-M", :spurned),
  (:beg, "hM", :asked_to_stay),
  (:beg, "-M", :dismissed),
  (:vouch, "hh", :dacre_worthy),
  (:vouch, "-h", :dacre_mercenary),
  (:praise, "Mh", :praised),
  (:praise, "M-", :insulted),
  (:secret, "M?h", :secret_kept),
  (:secret, "M?-", :threatened),
]

fn fits(pieces: Str, pattern: Str) -> Bool {
  for at, mark in pattern.bytes {
    if not (mark == '?' or mark == pieces[at] or (mark == 'h' and pieces[at] != '-')) {
      return false
    }
  }

  true
}

test "every way of catching every remark has its meaning, or none, to every guest" {
  (guest, remark) = (each(Guest.all), each(Remark.all))
  var pieces = ""
  for _ in remark.pieces { pieces.add(each("M", "o", "-")) }
  meant = meanings.filter(row => row.0 == remark and fits(pieces, row.1)).map(row => row.2)
  is_too_soon = guest == :ashby and meant == [:loved]
  expect notions(guest, [(remark, pieces)]) == if is_too_soon { [:trifled_with] } else { meant }
}
