// One athlete's marks in a final. Which bar is next, and whether there is one, follow from them.
import json { Json }
import ./rounds { Round }

// This many misses in a row end an athlete's final.
const most_misses = 3

pub const last_bar = Round.shackleton

pub table Mark | sign: Str {
  cleared      | "O"
  missed       | "X"
  passed       | "–"
}

pub data Entry { bar: Round, mark: Mark }

// The entries are in the order that they were made.
pub type Marks { pub readonly entries: List<Entry> = [] }
  claim every at, entry in @entries { may_follow(@entries[..at], entry) }
  // A mark never changes.
  claim every pub method { @entries.starts_with(old @entries) }

pub Marks is Json

fn may_follow(earlier: [Entry], entry: Entry) -> Bool {
  tries_after(earlier) > 0
    and entry.bar == bar_after(earlier)
    and entry != Entry { bar: last_bar, mark: :passed }
}

fn bar_after(entries: [Entry]) -> Round {
  last = entries.last() else return :tranquility
  if last.mark == :missed or last.bar == last_bar { last.bar } else { last.bar.next() }
}

fn tries_after(entries: [Entry]) -> Int {
  if entries.last() == Entry { bar: last_bar, mark: :cleared } { return 0 }
  since = entries.find_last_where(entry => entry.mark == :cleared) else 0
  most_misses - entries[since..].count(entry => entry.mark == :missed)
}

pub fn Marks.new() -> Marks { Marks {} }

// The bar that the athlete has reached.
pub fn Marks.bar(self) -> Round { bar_after(@entries) }

pub fn Marks.tries_left(self) -> Int { tries_after(@entries) }
pub fn Marks.is_over(self) -> Bool { @tries_left() <= 0 }

// Three misses with no clearance among or after them end a final, at whatever bars they were made.
pub proof fn three_misses_end_it(marks: Marks, from: Int) {
  require 0 <= from <= marks.entries.size

  spec run = marks.entries[from..]
  claim if run.all(it => it.mark != :cleared) and run.count(it => it.mark == :missed) >= 3 {
    marks.is_over() and every mark: Mark { not marks.allows(mark) }
  }
}

pub fn Marks.allows(self, mark: Mark) -> Bool { may_follow(@entries, Entry { bar: @bar(), mark }) }

pub fn Marks.add(edit self, mark: Mark) {
  proved require @allows(mark)
  claim @entries == old @entries + [Entry { bar: (old self).bar(), mark }]

  @entries.push(Entry { bar: @bar(), mark })
}

// The marks at one bar, such as "XXO".
pub fn Marks.at(self, bar: Round) -> Text {
  @entries.filter(entry => entry.bar == bar).map(entry => entry.mark.sign).join("")
}

// Reads marks as a card has them, such as "O X– XO". The spaces are only for the eye.
pub fn Marks.read(signs: Str) -> Marks {
  var marks = Marks()
  for sign in signs.replace(" ", "").chars {
    mark = Mark.all.first_where(it => it.sign == "{sign}" and marks.allows(it))
    marks.add(mark else panic("that mark can't come next"))
  }

  marks
}
