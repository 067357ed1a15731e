import ./flight { Caught }
import ./marks
import ./test_helpers/falling { expect_free_fall }

type PressAge = Int where 0 <= it <= 800

test "she's drawn in free fall at her flight's height, whenever she arches" (
  caught: Caught,
  pressed_at: PressAge,
) {
  var jump = Flight(caught), heights = List<F32>()
  while jump.next() is some(later) {
    jump = copy later
    if jump.age == pressed_at { jump.arch() }

    // Any lower than this, her legs still reach the mat.
    if jump.height() < 2000 { continue }
    hips = jumping(jump, 30_000, 0).hips
    expect (hips.y - 0.45 - F32(jump.height()) / 1000).abs() < 0.001
    heights.push(hips.y)
  }

  expect_free_fall(heights)
}

test "no two athletes wear suits that look alike" {
  suits = places.field(marks.Marks()).map(it => posed(it.athlete, Vec2.zero(), standing).suit)
  for at, one in suits {
    for other in suits[..at] {
      expect (one.r - other.r).abs() + (one.g - other.g).abs() + (one.b - other.b).abs() > 0.4
    }
  }
}
