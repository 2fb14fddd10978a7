import ./cast { Guest }

test "no run of shifts loses or doubles a dancer" (shifts: List<Shift>) {
  var floor = Floor.opening()
  for shift in shifts {
    floor = floor.after(shift)
    expect floor.dancers.count(dancer => dancer == :you) == 1
    for guest in Guest.all {
      expect floor.dancers.count(dancer => dancer == :guest(guest)) == 1
    }
  }
}

test "casting off sends the top couple to the bottom, and the others move up" {
  floor = Floor.opening().after(:cast_off)
  expect floor.place_of(:guest(:crewe)) == 3
  expect floor.place_of(:guest(:gore)) == 7
  expect floor.place_of(:you) == 0
}

test "a circle of eight takes everyone one step, and eight of them bring everyone home" {
  var floor = Floor.opening()
  for _ in 0..8 {
    next = floor.after(:circle_eight)
    for place, dancer in floor.dancers { expect distance(place, next.place_of(dancer)) == 1 }
    floor = next
  }

  expect floor == Floor.opening()
}

expect distance(1, 5) == 1
expect distance(3, 4) == 4
