// The crowd, the floor and the athlete, joined together. Landings are all that strike the floor,
// and the floor is all that launches her.
import ./crowd { Column }
import ./flight { Flight, Verdict }
import ./floor { Floor, Place }
import ./gravity { Age }
import ./rounds { Cue, Round }

// She rides out any swell that's smaller than this.
pub const least_swell = 12_000

// `bar` is in millimeters. In a stadium that isn't open, she rides out every swell.
pub type Stadium {
  pub readonly round: Round,
  pub readonly bar: Int,
  pub readonly columns: List<Column>,
  pub readonly floor: Floor,
  pub readonly flight: Flight? = none,
  pub readonly is_open: Bool,
} where columns.size == crowd.column_count
  claim @round.has_pegs_at(@bar)
  // However far it's raised, her legs alone can't clear the bar, and the whole crowd's ripples can.
  claim flight.best_height(0) < @bar <= flight.best_height(100_000)
  claim every pub method { @round == old @round and @bar == old @bar }
  claim every pub method except [close] { @is_open == old @is_open }
  claim every pub method {
    if not old @is_open and old @flight is none { @flight is none }
  }
  // A verdict that's been seen stands until that flight is over.
  claim every pub method { verdict_stands(old self, self) }
  // Only time moves the floor, the athlete or the fans who've had their cue.
  claim every pub method except [step] {
    @floor == old @floor
      and @flight?.caught == old @flight?.caught
      and @flight?.age == old @flight?.age
      and every id, before in old @columns { before == :seated or @columns[id] == before }
  }

pub spec fn verdict_stands(before: Stadium, after: Stadium) -> Bool {
  (verdict, _) = before.outcome() else return true
  after.flight is none or (after.outcome() is some((standing, _)) and standing == verdict)
}

// With no `bar`, it has the crater's usual one.
pub fn Stadium.new(round: Round, bar: Int? = none, is_open: Bool = true) -> Stadium {
  proved require round.has_pegs_at(bar else round.bar)
  claim result.round == round and result.is_open == is_open and result.is_at_rest()
  claim result.bar == (bar else round.bar)

  columns = List.filled(crowd.column_count, Column.seated)
  Stadium { round, bar: bar else round.bar, columns, floor: Floor(), is_open }
}

pub fn Stadium.close(edit self) { @is_open = false }

pub fn Stadium.cue(edit self, cue: Cue) {
  // No cue disturbs fans in flight, or does anything to the floor or the athlete.
  claim every id, before in old @columns { before == :seated or @columns[id] == before }
  claim @floor == old @floor and @flight == old @flight

  // Nobody who hears it stays seated, and nobody else moves.
  claim every id, before in old @columns {
    if @round.hears(@round.place_of(id), cue) {
      @columns[id] != :seated
    } else {
      @columns[id] == before
    }
  }

  // Visitors always start late, and the home fans never do.
  claim every id, before in old @columns {
    is_visiting = @round.visitors.0 <= @round.place_of(id) < @round.visitors.1
    @columns[id] == before
      or @columns[id]
        == if is_visiting { Column.dawdling(crowd.visitors_delay) } else { Column.leaping(0) }
  }

  for id in 0..crowd.column_count {
    place = @round.place_of(id)
    if @round.hears(place, cue) { @columns[id].cue(@round.team_at(place)) }
  }
}

// The places of the seated columns that would take this cue.
pub fn Stadium.stirred_by(self, cue: Cue) -> List<Place> {
  claim result.is_empty() == every id, column in @columns {
    column != :seated or not @round.hears(@round.place_of(id), cue)
  }

  var places = List<Place>()
  for id, column in @columns {
    place = @round.place_of(id)
    if column == :seated and @round.hears(place, cue) { places.push(place) }
  }

  places
}

pub fn Stadium.arch(edit self) {
  claim @flight?.caught == old @flight?.caught and @flight?.age == old @flight?.age
  claim @floor == old @floor and @columns == old @columns
  claim @flight == (old @flight)?.pressed()

  if edit @flight is some(jump) { jump.arch() }
}

pub fn Stadium.step(edit self) {
  claim every id, before in old @columns { @columns[id] == before.next() }
  claim @floor.made == old @floor.made + (old @columns).sum(column => column.landings())

  // Each landing joins the ripple that's passing under its own column.
  claim every id, before in old @columns {
    place = @round.place_of(id)
    behind = if place < 0 { place - 1 } else { place + 1 }
    @floor.ripple_at(place) == (old @floor).ripple_at(behind) + before.landings()
  }

  // She takes off with just what she takes out of the floor, and gains nothing after that.
  claim if old @flight is some(jump) {
    @floor.caught == old @floor.caught and @flight == jump.next()
  } else {
    @floor.caught == old @floor.caught + (@flight?.caught else 0)
  }

  // Each jump starts from the mat, with her one press still to come.
  claim if old @flight is none and @flight is some(jump) {
    jump.age == 0 and jump.arched_at is none
  }

  // What she takes is what had reached the middle, with what was one cell away from it.
  spec earlier = old @floor
  spec arrived = earlier.middle.cells[1..].sum() + earlier.ripple_at(-1) + earlier.ripple_at(1)
  claim if old @flight is none and @flight is some(jump) { jump.caught == arrived }

  @floor.step()
  @move_crowd()
  @move_athlete()
}

fn Stadium.move_crowd(edit self) {
  for id in 0..crowd.column_count {
    invariant every other, before in old @columns {
      place = @round.place_of(other)
      landed = if other < id { before.landings() } else { 0 }
      @floor.ripple_at(place) == (old @floor).ripple_at(place) + landed
    }

    @floor.strike(@round.place_of(id), @columns[id].landings())
    @columns[id] = @columns[id].next()
  }
}

// She can feel what's coming through the floor, and waits for the top of the swell.
fn Stadium.move_athlete(edit self) {
  if @flight is some(jump) {
    @flight = jump.next()
  } else if @is_open and @floor.swell() >= least_swell and not @floor.is_building() {
    @flight = Flight(@floor.release())
  }
}

pub fn Stadium.is_raised(self) -> Bool { @bar > @round.bar }
pub fn Stadium.is_seated(self) -> Bool { @columns.all(column => column == :seated) }

pub fn Stadium.is_at_rest(self) -> Bool {
  claim result
    == (@flight is none and @floor.is_still() and every column in @columns { column == :seated })

  @is_seated() and @floor.is_still() and @flight is none
}

// The jump that's under way, from its take-off until its verdict is seen.
pub fn Stadium.jump_awaiting_verdict(self) -> Flight? {
  if @outcome() is none { @flight } else { none }
}

// Her jump's verdict, once everyone has seen it, and the ticks since they did.
pub fn Stadium.outcome(self) -> (Verdict, Age)? {
  claim if result is some((verdict, _)) { verdict == @flight?.verdict(@bar) }

  jump = try @flight
  (jump.verdict(@bar), try Age.of(jump.age - jump.judged_at(@bar)))
}
