// A helper for the tests that follow something through the air, as it's drawn.

// `heights` are in meters, one for each tick. Each rise has to be 2 mm less than the one before,
// give or take an F32's rounding.
pub fn expect_free_fall(heights: [F32]) {
  expect heights.size >= 3
  for tick in 2..heights.size {
    slowing = (heights[tick - 1] - heights[tick - 2]) - (heights[tick] - heights[tick - 1])
    expect (slowing - 0.002).abs() < 0.0001
  }
}
