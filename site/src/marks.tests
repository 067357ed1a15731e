// The bar that she has reached, her tries there, and whether she may pass it.
fn state_after(signs: Str) -> (Int, Int, Bool) {
  marks = Marks.read(signs)
  (marks.round().bar / 1000, marks.tries_left(), marks.allows(:passed))
}

test state_after {
  ""             => (75, 3, true)
  "XX"           => (75, 1, true)
  "XXO"          => (88, 3, true)
  "XXX"          => (75, 0, false)
  "X– X–"        => (95, 1, true)
  "X– X– X"      => (95, 0, false)
  "X– X– O"      => (100, 3, true)
  "O XX– – X"    => (100, 0, false)
  "– – – – –"    => (108, 3, false)
  "– – – – X– X" => (108, 1, false)
  "– – – – – O"  => (108, 0, false)
}

test "each mark is written under the bar that it was made at" {
  marks = Marks.read("X–X–O–XXX")
  expect Round.all.map(round => marks.at(round)) == ["X–", "X–", "O", "–", "XXX", ""]
}

test "nothing can be marked once her final is over" (mark: Mark) {
  marks = Marks.read(each("XXX", "X– X– X", "O O O O O XXO"))
  expect marks.is_over() and not marks.allows(mark)
}
