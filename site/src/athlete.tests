import ./falling { expect_free_fall }
import ./flight { Caught }

type PressAge = Int where 0 <= it <= 800

test "she's drawn in free fall at her flight's height, whenever she arches" (
  caught: Caught,
  pressed_at: PressAge,
) {
  var jump = Flight(caught), heights = List<F32>()
  while jump.next() is some(later) {
    jump = copy later
    if jump.age == pressed_at { jump.arch() }

    // Any lower than this, her legs still reach the mat.
    if jump.height() < 2000 { continue }
    hips = jumping(jump, 30_000, 0).hips
    expect (hips.y - 0.45 - F32(jump.height()) / 1000).abs() < 0.001
    heights.push(hips.y)
  }

  expect_free_fall(heights)
}
