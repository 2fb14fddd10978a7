import ./dances { Dance }

fn more(dance: Dance, moves: [Move]) -> Text { hint(dance.in_full(), moves, :with_next_remark) }

test "hints in My Lady's Displeasure, which two silent turns can spoil" {
  in_reach = "A perfect figure is within reach, in 4 more remarks."
  expect hint(Dance.aunt.in_full(), [], :brief) == in_reach
  expect more(:aunt, []) == "{in_reach} Begin vouch at turn 1."
  expect more(:aunt, [:wait(1)]) == "{in_reach} Begin secret at turn 2."

  lost = "A perfect figure was last within reach at turn 2."
  detail = each(Detail.all)
  expect hint(Dance.aunt.in_full(), [:wait(2)], detail) == "{lost} The Captain is not lost."
  expect hint(Dance.aunt.in_full(), each([:wait(2), :wait(8), :say(:explain)], [:wait(21)]), detail)
    == "{lost} The Captain was last within reach at turn 11."
}

test "hints lead through The Magpie, a remark at a time" {
  way: List<Move> = [
    :say(:vouch),
    :say(:explain),
    :say(:deny),
    :wait(3),
    :say(:deny),
    :wait(5),
    :say(:love),
    :wait(4),
  ]
  in_reach = "A perfect figure is within reach, in"
  expect more(:magpie, []) == "{in_reach} 5 more remarks. Begin vouch at turn 1."
  expect more(:magpie, way[..1]) == "{in_reach} 4 more remarks. Begin explain at turn 3."
  expect more(:magpie, way[..3]) == "{in_reach} 2 more remarks. Begin deny at turn 11."
  expect more(:magpie, way[..5]) == "{in_reach} 1 more remark. Begin love at turn 18."
  expect more(:magpie, each(way[..7], way[..])) == "Nothing more need be said for a perfect figure."
}

test "a sentence that the dance cuts short can still be looked back from" {
  expect more(:haste, [:wait(21), :say(:love)])
    == "A perfect figure was last within reach at turn 14. "
      + "The Captain was last within reach at turn 16."
}

test "a Captain who is already won isn't lost, though the dance is over" {
  discreet: List<Move> = [:wait(8), :say(:explain), :say(:deny), :wait(3), :say(:love), :wait(4)]
  expect more(:haste, discreet).ends_with(". The Captain is not lost.")
}

test "hints go by a shortened dance, in which the old way may no longer fit" {
  expect more(:haste, []).contains("in 4 more remarks.")
  expect hint(Programme { dance: :haste, last_turn: 18 }, [], :brief).contains("in 5 more remarks.")
  expect hint(Programme { dance: :magpie, last_turn: 20 }, [:wait(20)], :brief)
    == "A perfect figure was last within reach at turn 3. "
      + "The Captain was last within reach at turn 4."
}
