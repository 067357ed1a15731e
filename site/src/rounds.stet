// The six rounds, which Practice and the final share. Each has a crater, a rival and a usual bar.
// Throughout the code, a `round` is one of these, and a `bar` is a height in millimeters.
import ./crowd { Team }
import ./flight
import ./floor { Place }

// The nearest seats are this many cells from the middle.
pub const infield = 30

// A cue carries this many cells to each side of the baton.
pub const earshot = 3

pub type ColumnId = Int where 0 <= it < crowd.column_count

// `bar` is the usual height, and a stadium has the one that she jumps at. The
// visitors sit from the first place in `visitors` up to the second.
pub table Round | title: Str    | rival: Str                | bar: Int | left_columns: Int | visitors: (Int, Int) {
  tranquility   | "Tranquility" | "Pip Okafor of Ceres"     | 75_000   | 200               | (0, 0)
  copernicus    | "Copernicus"  | "Ines Valk of Europa"     | 88_000   | 200               | (0, 0)
  tycho         | "Tycho"       | "Juno Adeyemi of Titan"   | 95_000   | 270               | (0, 0)
  kepler        | "Kepler"      | "Mara Sato of Mars"       | 100_000  | 200               | (-211, -136)
  aristarchus   | "Aristarchus" | "Wren Castillo of Io"     | 104_000  | 140               | (0, 0)
  shackleton    | "Shackleton"  | "Vega Lindqvist of Pluto" | 108_000  | 250               | (-255, -190)
}

// Her legs alone clear no bar, and nine fans in ten are enough for any usual one.
claim every round: Round {
  flight.best_height(0) < round.bar <= flight.best_height(90_000)
}

// In Practice, a bar goes up by this many millimeters at a time.
pub const raise_step = 5000

// Whether this crater's bar can be put at a height. It never goes out of the whole crowd's reach.
pub fn Round.has_pegs_at(self, height: Int) -> Bool {
  @bar <= height <= flight.best_height(crowd.fan_count) and (height - @bar) % raise_step == 0
}

// Every height that this crater's bar can be put at, from the usual one up.
pub fn Round.pegs(self) -> List<Int> {
  raises = (flight.best_height(crowd.fan_count) - @bar) / raise_step
  List.filled_by(raises + 1, count => @bar + count * raise_step)
}

pub fn Round.next(self) -> Round { Round.all[(Int(self) + 1) % Round.all.size] }

// The columns are numbered from the left rim to the right one.
pub fn Round.place_of(self, column: ColumnId) -> Place {
  claim result.abs() >= infield

  from_middle = column - @left_columns
  if from_middle < 0 { from_middle + 1 - infield } else { from_middle + infield }
}

pub fn Round.left_rim(self) -> Place { @place_of(0) }
pub fn Round.right_rim(self) -> Place { @place_of(crowd.column_count - 1) }

pub fn Round.team_at(self, place: Int) -> Team {
  if @visitors.0 <= place < @visitors.1 { :visitors } else { :home }
}

// A cue at one place. It's an aside if it's meant for the visitors.
pub data Cue { place: Place, is_aside: Bool = false }

// Whether the fans at a place take a cue. Those as far out on the other side of the crater join in,
// so that one hand can conduct both stands. Of the home fans, only those who are right under the
// baton take an aside.
pub fn Round.hears(self, place: Place, cue: Cue) -> Bool {
  is_near = (place.abs() - cue.place.abs()).abs() <= earshot
  is_near and (not cue.is_aside or @team_at(place) == :visitors or place == cue.place)
}
