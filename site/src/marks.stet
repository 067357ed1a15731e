// One athlete's marks in a final. Which round is next, and whether there is one, follow from them.
import json { Json }
import ./rounds { Round }

// This many misses in a row end an athlete's final.
const most_misses = 3

pub const last_round = Round.shackleton

pub table Mark | sign: Str {
  cleared      | "O"
  missed       | "X"
  passed       | "–"
}

pub data Entry { round: Round, mark: Mark }

// Saves that are already in browsers have the older name.
pub Entry is Json { round as "bar" }

// The entries are in the order that they were made.
pub type Marks { pub readonly entries: List<Entry> = [] }
  claim every at, entry in @entries { may_follow(@entries[..at], entry) }
  // A mark never changes.
  claim every pub method { @entries.starts_with(old @entries) }

pub Marks is Json

fn may_follow(earlier: [Entry], entry: Entry) -> Bool {
  tries_after(earlier) > 0
    and entry.round == round_after(earlier)
    and entry != Entry { round: last_round, mark: :passed }
}

fn round_after(entries: [Entry]) -> Round {
  last = entries.last() else return :tranquility
  if last.mark == :missed or last.round == last_round { last.round } else { last.round.next() }
}

fn tries_after(entries: [Entry]) -> Int {
  if entries.last() == Entry { round: last_round, mark: :cleared } { return 0 }
  since = entries.find_last_where(entry => entry.mark == :cleared) else 0
  most_misses - entries[since..].count(entry => entry.mark == :missed)
}

pub fn Marks.new() -> Marks { Marks {} }

// The round that the athlete has reached.
pub fn Marks.round(self) -> Round { round_after(@entries) }

pub fn Marks.tries_left(self) -> Int { tries_after(@entries) }
pub fn Marks.is_over(self) -> Bool { @tries_left() <= 0 }

// Three misses with no clearance among or after them end a final, at whatever bars they were made.
pub proof fn three_misses_end_it(marks: Marks, from: Int) {
  require 0 <= from <= marks.entries.size

  spec run = marks.entries[from..]
  claim if run.all(it => it.mark != :cleared) and run.count(it => it.mark == :missed) >= 3 {
    marks.is_over() and every mark: Mark { not marks.allows(mark) }
  }
}

pub fn Marks.allows(self, mark: Mark) -> Bool {
  may_follow(@entries, Entry { round: @round(), mark })
}

pub fn Marks.add(edit self, mark: Mark) {
  proved require @allows(mark)
  claim @entries == old @entries + [Entry { round: (old self).round(), mark }]

  @entries.push(Entry { round: @round(), mark })
}

// The marks in one round, such as "XXO".
pub fn Marks.at(self, round: Round) -> Text {
  @entries.filter(entry => entry.round == round).map(entry => entry.mark.sign).join("")
}

// Reads marks as a card has them, such as "O X– XO". The spaces are only for the eye.
pub fn Marks.read(signs: Str) -> Marks {
  var marks = Marks()
  for sign in signs.replace(" ", "").chars {
    mark = Mark.all.first_where(it => it.sign == "{sign}" and marks.allows(it))
    marks.add(mark else panic("that mark can't come next"))
  }

  marks
}
