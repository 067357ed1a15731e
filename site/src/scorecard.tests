fn perfect_jump() -> Flight {
  var jump = Flight(100_000)
  while jump.age < jump.top_age() { jump = jump.next() else panic("the flight is over") }
  jump.arch()
  jump
}

test "all six means six bars, and not one bar six times" {
  var card = Scorecard()
  for round in Round.all {
    card.record(:tranquility, perfect_jump())
    expect not card.has_all_six()
    card.record(round, perfect_jump())
  }

  expect card.has_all_six()
}
