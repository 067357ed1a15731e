// The springy floor. A ripple's size is the number of fans whose landing made it, and it runs one
// cell toward the middle at each tick.

// No seat is farther than this from the middle, in cells.
pub const reach = 320

// A ripple that has reached the middle holds it up for this many ticks, and then dies away.
pub const swell_ticks = 58

// A cell of the floor, counted from the middle. Those on the left are negative.
pub type Place = Int where -reach <= it <= reach

// A row of cells that ripples run along, toward the first.
pub type Lane { pub readonly cells: List<Size> } where cells.size > 0

// Moves each ripple along by one cell, and returns the one that runs off the end.
fn Lane.shift(edit self, entering: Size) -> Size {
  claim result == (old @cells)[0]
  claim @cells == (old @cells)[1..] + [entering]
  claim @cells.sum() + result == (old @cells).sum() + entering

  @cells.push(entering)
  @cells.remove(0)
}

// `middle` has what arrived in each of the last few ticks. The counts are of all the ripples that
// were ever made, those that the athlete caught, and those that died away under her mat.
pub type Floor {
  pub readonly left: Lane,
  pub readonly right: Lane,
  pub readonly middle: Lane,
  pub readonly made: Int = 0,
  pub readonly caught: Int = 0,
  pub readonly faded: Int = 0,
}
  claim @left.cells.size == reach and @right.cells.size == reach
  claim @middle.cells.size == swell_ticks
  // No ripple comes from nowhere, gets lost on the way, or is used twice.
  claim @made == @left.cells.sum() + @right.cells.sum() + @middle.cells.sum() + @caught + @faded
  claim @caught >= 0 and @faded >= 0

pub fn Floor.new() -> Floor {
  still = Lane { cells: List.filled(reach, 0) }
  Floor { left: still, right: still, middle: Lane { cells: List.filled(swell_ticks, 0) } }
}

// The ripple that's passing a place. In the middle, that's whatever has just arrived.
pub fn Floor.ripple_at(self, place: Place) -> Size {
  if place < 0 { return @left.cells[-place - 1] }
  if place > 0 { return @right.cells[place - 1] }
  @middle.cells[swell_ticks - 1]
}

// All the ripples that are under the athlete now.
pub fn Floor.swell(self) -> Size { @middle.cells.sum() }

// Nobody sits in the very middle, so nobody lands there.
pub fn Floor.strike(edit self, place: Place, fans: Size) {
  require place != 0
  claim @made == old @made + fans and @caught == old @caught
  claim @middle == old @middle
  claim every other: Place {
    @ripple_at(other) == (old self).ripple_at(other) + (if other == place { fans } else { 0 })
  }

  if place < 0 { @left.cells[-place - 1] += fans } else { @right.cells[place - 1] += fans }
  @made += fans
}

pub fn Floor.step(edit self) {
  claim @made == old @made and @caught == old @caught

  // Every ripple moves one cell inward, at its full size, and nothing else gets to the middle.
  claim every place in 1..reach {
    @ripple_at(place) == (old self).ripple_at(place + 1)
      and @ripple_at(-place) == (old self).ripple_at(-place - 1)
  }

  claim @ripple_at(reach) == 0 and @ripple_at(-reach) == 0
  claim @middle.cells == (old @middle.cells)[1..] + [old @ripple_at(-1) + old @ripple_at(1)]

  arriving = @left.shift(0) + @right.shift(0)
  @faded += @middle.shift(arriving)
}

// Gives the athlete all that's under her, and leaves alone the ripples that haven't reached her.
pub fn Floor.release(edit self) -> Size {
  claim result == (old @middle.cells).sum() and @middle.cells.sum() == 0
  claim @caught == old @caught + result and @made == old @made
  claim @left == old @left and @right == old @right

  swell = @swell()
  @middle = Lane { cells: List.filled(swell_ticks, 0) }
  @caught += swell
  swell
}

// Whether the ripples that are already on their way will make a greater swell than this one.
pub fn Floor.is_building(self) -> Bool {
  arrivals = @middle.cells + List.filled_by(reach, k => @left.cells[k] + @right.cells[k])
  var growth = 0
  for tick in 0..reach {
    growth += Int(arrivals[tick + swell_ticks]) - arrivals[tick]
    if growth > 0 { return true }
  }

  false
}

pub fn Floor.is_still(self) -> Bool {
  claim result == (@left.cells.sum() == 0 and @right.cells.sum() == 0 and @middle.cells.sum() == 0)

  @made == @caught + @faded
}
