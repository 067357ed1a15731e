expect fan_count == 100_000

test "a column's landings are just the fans who come down, and each lands once" {
  var column = Column.seated, landed = 0
  column.cue(:home)
  while column is :leaping(age) {
    var touching = 0
    for seat in 0..seats_per_column {
      if fan_height(seat, age) > 0 and fan_height(seat, age + 1) == 0 { touching += 1 }
    }

    expect column.landings() == touching
    landed += touching
    column = column.next()
  }

  expect landed == 250
  expect column.landings() == 0
}

test "visitors leave the ground two and a half seconds late, however often they're cued" {
  var column = Column.seated
  for _ in 0..150 {
    column.cue(:visitors)
    expect column is :dawdling(_)
    expect column.landings() == 0
    column = column.next()
  }

  expect column == :leaping(0)
}
