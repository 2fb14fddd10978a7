import ./floor { Floor }

// The set opens like this, and your partner is Mr. Eames:
//
//     Crewe  You    Bell   Fitch
//     Gore   Eames  Dacre  Ashby
fn setting(music: Music) -> Meeting {
  Meeting { figure: :set_and_turn, step: :set, music, floor: Floor.opening() }
}

expect overhearers(setting(:loud)) == []
expect overhearers(setting(:gentle)) == [:bell, :fitch, :crewe]
expect overhearers(setting(:hushed)) == [:bell, :dacre, :fitch, :crewe, :ashby]

test "your partner hears you over any music" { expect hears(setting(each(Music.all)), :eames) }

test "over a loud band, Mrs. Fitch hears from the next place, and no further" {
  floor = Floor.opening().after(:one_line_slips).after(:one_line_slips).after(:change_middles)
  expect floor.place_of(:you) == 7
  expect floor.place_of(:guest(:fitch)) == 2
  expect overhearers(Meeting { ..setting(:loud), floor }) == []
  expect overhearers(Meeting { ..setting(:loud), floor: floor.after(:middles_cross) }) == [:fitch]
}

test "the General hears only while he has your hand" {
  meeting = setting(each(Music.all))
  expect not hears(meeting, :gore)
  expect hears(Meeting { ..meeting, step: :first_corners }, :gore)
}
