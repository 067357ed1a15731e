// The seven athletes of the final, and the places that their marks earn.
import ./marks { Entry, Marks }
import ./rounds { Round }

// A rival goes by the round that's theirs.
pub type Athlete = her | rival(Round)

pub const her_name = "You"

pub fn Athlete.short_name(self) -> Str {
  match self {
    :her => her_name
    :rival(round) => round.rival.cut(' ').0
  }
}

table rival_signs(round: Round) -> Str {
  :tranquility => "XO XXX"
  :copernicus  => "O XO XXX"
  :tycho       => "O O XXO XXX"
  :kepler      => "O XO O O XXX"
  :aristarchus => "O O XO O XO XXX"
  :shackleton  => "O O O O XO XO"
}

// A place in the final. The floor's cells have the shorter name.
pub type Standing = Int where 1 <= it <= 7

pub data Entrant { athlete: Athlete, marks: Marks }

const rivals: List<Entrant> =
  Round.all.map(round => Entrant { athlete: :rival(round), marks: Marks.read(rival_signs(round)) })

// Everyone in the final, given her marks.
pub fn field(hers: Marks) -> List<Entrant> { [Entrant { athlete: :her, marks: hers }] + rivals }

// The highest bar that was cleared, in millimeters. It's 0 for no height.
pub fn height(marks: Marks) -> Int {
  claim every entry in marks.entries { entry.mark != :cleared or entry.round.bar <= result }
  claim result == 0
    or any entry in marks.entries { entry.mark == :cleared and entry.round.bar == result }

  marks.entries.filter(entry => entry.mark == :cleared).map(entry => entry.round.bar).max() else 0
}

// The less that this is, the better the athlete ranks.
fn rank(marks: Marks) -> (Int, Int, Int) {
  best = height(marks)
  (
    -best,
    marks.entries.count(entry => entry.mark == :missed and entry.round.bar == best),
    marks.entries.count(entry => entry.mark == :missed and entry.round.bar <= best),
  )
}

fn beats(one: Marks, other: Marks) -> Bool {
  spec bar = height(one)
  claim result
    == if bar != height(other) {
      bar > height(other)
    } else if misses_between(one, bar, bar) != misses_between(other, bar, bar) {
      misses_between(one, bar, bar) < misses_between(other, bar, bar)
    } else {
      misses_between(one, 0, bar) < misses_between(other, 0, bar)
    }

  rank(one) < rank(other)
}

spec fn misses_between(marks: Marks, low: Int, high: Int) -> Int {
  marks.entries.count(entry => entry.mark == :missed and low <= entry.round.bar <= high)
}

// The place that these marks take, in a final where hers are `hers`. So those who are level share
// a place, and the next one is skipped.
pub fn place_of(marks: Marks, hers: Marks) -> Standing {
  1 + field(hers).count(other => beats(other.marks, marks))
}

pub data Placing { place: Standing, athlete: Athlete, marks: Marks }

// The whole field, from first to last.
pub fn placings(hers: Marks) -> List<Placing> {
  claim every placing in result { placing.place == place_of(placing.marks, hers) }
  claim every at in 1..result.size { result[at - 1].place <= result[at].place }

  field(hers)
    .map(it => Placing { place: place_of(it.marks, hers), athlete: it.athlete, marks: it.marks })
    .sorted_by(placing => placing.place)
}

pub table Medal | title: Str {
  gold          | "Gold"
  silver        | "Silver"
  bronze        | "Bronze"
}

pub table medal_for(place: Int) -> Medal? {
  1    => Medal.gold
  2    => Medal.silver
  3    => Medal.bronze
  else => none
}
