fn run(edit floor: Floor, ticks: Int) {
  for _ in 0..ticks { floor.step() }
}

test "a ripple takes a tick for each cell, holds up the middle for a while, and dies away" {
  place = each(-320, -7, 1, 90)
  var floor = Floor()
  floor.strike(place, 5)
  run(edit floor, place.abs() - 1)
  expect floor.swell() == 0
  run(edit floor, 1)
  expect floor.swell() == 5
  run(edit floor, swell_ticks - 1)
  expect floor.swell() == 5
  run(edit floor, 1)
  expect (floor.swell(), floor.faded) == (0, 5)
}

test "a far landing and a later, nearer one arrive together" {
  var floor = Floor()
  floor.strike(-200, 3)
  run(edit floor, 170)
  floor.strike(30, 4)
  run(edit floor, 30)
  expect floor.ripple_at(0) == 7
}

type Fans = Int where 0 <= it <= 9
type Landings = List<(Place, Fans)> where it.size <= 12

test "the floor is building just when waiting would give a greater swell" (
  landings: Landings,
  wait: u8,
) {
  var floor = Floor()
  for (place, fans) in landings {
    if place != 0 { floor.strike(place, fans) }
  }

  run(edit floor, wait)
  (swell, is_building) = (floor.swell(), floor.is_building())
  var greatest = swell
  for _ in 0..reach {
    floor.step()
    greatest = max(greatest, floor.swell())
  }

  expect is_building == (greatest > swell)
}
