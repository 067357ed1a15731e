fn perfect_jump() -> Flight {
  var jump = Flight(100_000)
  while jump.age < jump.top_age() { jump = jump.next() else panic("the flight is over") }
  jump.arch()
  jump
}

test "all six means six bars, and not one bar six times" {
  var scorecard = Scorecard()
  for round in Round.all {
    scorecard.score_jump(:tranquility, 75_000, perfect_jump())
    expect not scorecard.has_all_six()
    scorecard.score_jump(round, round.bar, perfect_jump())
  }

  expect scorecard.has_all_six()
}

test "a crater's highest bar outlasts a lower clearance and a miss, and is that crater's alone" {
  var scorecard = Scorecard()
  scorecard.score_jump(:copernicus, 88_000, Flight(100_000))
  expect scorecard.highest_bar(:copernicus) is none
  for (bar, highest) in [(88_000, 88_000), (93_000, 93_000), (88_000, 93_000)] {
    scorecard.score_jump(:copernicus, bar, perfect_jump())
    expect scorecard.highest_bar(:copernicus) == highest
  }

  scorecard.score_jump(:copernicus, 98_000, Flight(100_000))
  expect scorecard.highest_bar(:copernicus) == 93_000
    and scorecard.highest_bar(:tranquility) is none
  expect (scorecard.best, scorecard.misses) == (122_500, 2)
  expect json.try_decode<Scorecard>(json.encode(scorecard)) == scorecard
}

// Kepler's highest bar in a saved score, or none if that can't be read.
fn highest_in(saved: Str) -> Int? {
  (try json.try_decode<Scorecard>(saved)).highest_bar(:kepler) else 0
}

test highest_in {
  `{"cleared":["tycho"]}`                               => 0
  `{"cleared":["kepler"]}`                              => 100_000
  `{"cleared":["kepler"],"raised":[["kepler",120000]]}` => 120_000
  `{"cleared":["kepler"],"raised":[["kepler",125000]]}` => none
  `{"cleared":["kepler"],"raised":[["kepler",101000]]}` => none
  `{"cleared":["kepler"],"raised":[["kepler",95000]]}`  => none
  `{"cleared":["tycho"],"raised":[["kepler",105000]]}`  => none
}
