import ./marks { Mark }

fn order_after(signs: Str) -> Text {
  placings(Marks.read(signs)).map(it => "{it.place} {it.athlete.short_name()}").join(", ")
}

test order_after {
  "O O O O O O"           => "1 You, 2 Vega, 3 Wren, 4 Mara, 5 Juno, 6 Ines, 7 Pip"
  "O O O O O XO"          => "1 You, 2 Vega, 3 Wren, 4 Mara, 5 Juno, 6 Ines, 7 Pip"
  "XXO XXO XXO XXO XXO O" => "1 You, 2 Vega, 3 Wren, 4 Mara, 5 Juno, 6 Ines, 7 Pip"
  "– – – – – O"           => "1 You, 2 Vega, 3 Wren, 4 Mara, 5 Juno, 6 Ines, 7 Pip"
  "O O O XO O XO"         => "1 You, 1 Vega, 3 Wren, 4 Mara, 5 Juno, 6 Ines, 7 Pip"
  "XO O O XO O XO"        => "1 Vega, 2 You, 3 Wren, 4 Mara, 5 Juno, 6 Ines, 7 Pip"
  "O O O O XXX"           => "1 Vega, 2 Wren, 3 You, 4 Mara, 5 Juno, 6 Ines, 7 Pip"
  "XO O O O XXX"          => "1 Vega, 2 Wren, 3 You, 3 Mara, 5 Juno, 6 Ines, 7 Pip"
  "O O O XO XXX"          => "1 Vega, 2 Wren, 3 Mara, 4 You, 5 Juno, 6 Ines, 7 Pip"
  "X– X– O XXX"           => "1 Vega, 2 Wren, 3 Mara, 4 You, 5 Juno, 6 Ines, 7 Pip"
  "XO XXX"                => "1 Vega, 2 Wren, 3 Mara, 4 Juno, 5 Ines, 6 You, 6 Pip"
  "X– X– X"               => "1 Vega, 2 Wren, 3 Mara, 4 Juno, 5 Ines, 6 Pip, 7 You"
}

// Every way that a final can end from here.
fn endings(marks: Marks) -> List<Marks> {
  if marks.is_over() { return [marks] }
  Mark.all.filter(mark => marks.allows(mark)).flat_map(mark => {
    var longer = copy marks
    longer.add(mark)
    endings(longer)
  })
}

// A judge's way: read the card's cells from the right, and write the result as one number.
fn points(cells: [Text]) -> Int {
  top = cells.find_last_where(cell => cell.ends_with("O")) else return 0
  misses = cells[..=top].map(cell => cell.bytes.count(sign => sign == 'X'))
  10_000 * (top + 1) - 100 * misses[top] - misses.sum()
}

const rivals_cells: List<List<Text>> = [
  ["XO", "XXX"],
  ["O", "XO", "XXX"],
  ["O", "O", "XXO", "XXX"],
  ["O", "XO", "O", "O", "XXX"],
  ["O", "O", "XO", "O", "XO", "XXX"],
  ["O", "O", "O", "O", "XO", "XO"],
]

test "every final that can be played is placed as a judge would place it" {
  set_time_limit(5m)
  finals = endings(Marks())
  expect finals.size > 5000
  for hers in finals {
    scores =
      [points(Round.all.map(round => hers.at(round)))] + rivals_cells.map(cells => points(cells))
    ladder = scores.sorted().reversed()
    rows = placings(hers)
    expect rows.size == 7
    for at, entrant in field(hers) {
      row = rows.first_where(it => it.athlete == entrant.athlete) else panic("someone's left out")
      expect row.marks == entrant.marks and ladder.find(scores[at]) == row.place - 1
    }
  }
}

test "each rival has a whole final's marks, which are those that the judge goes by" {
  for at, rival in rivals {
    cells = Round.all.map(round => rival.marks.at(round)).filter(cell => not cell.is_empty())
    expect rival.marks.is_over() and cells == rivals_cells[at]
  }
}
