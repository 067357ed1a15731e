// How the floor looks as it bends. This only follows the ripples, and has no say in her jump.
import shading { Vec2, smoothstep, vec2 }
import ./crater { Crater }
import ./floor { Floor, Place }

// The floor is stiff, so a ripple lifts this many cells on each side of it.
const stiffness_cells = 14

// `lift` is in meters, and `speed` in meters a tick.
data Plank { lift: F32 = 0, speed: F32 = 0 }

pub type Deck { planks: List<Plank> }

pub fn Deck.new() -> Deck { Deck { planks: List.filled(2 * floor.reach + 1, Plank {}) } }

pub fn Deck.lift_at(self, place: Place) -> F32 { @planks[place + floor.reach].lift }

// Where a cell of the floor is just now.
pub fn Deck.point(self, place: Place, crater: Crater) -> Vec2 {
  x = crater.x_of(F32(place))
  vec2(x, crater.floor_at(x) + @lift_at(place))
}

// Each plank is on a spring, so it overshoots a little, and quivers after a ripple has gone by.
pub fn Deck.follow(edit self, ripples: Floor) {
  (loads, swell) = (spread_loads(ripples), F32(ripples.swell()))
  for index, edit plank in @planks {
    mound = swell / 40 * smoothstep(30, 0, F32(index - floor.reach).abs()).powi(2)
    load = loads[index] + mound
    goal = 3.6 * load / (load + 450)
    plank.speed = (plank.speed + (goal - plank.lift) * 0.09) * 0.8
    plank.lift += plank.speed
  }
}

fn spread_loads(ripples: Floor) -> List<F32> {
  var loads = List.filled(2 * floor.reach + 1, F32(0))
  for place in -floor.reach..=floor.reach {
    fans = ripples.ripple_at(place)
    if fans == 0 { continue }
    for near in max(place - stiffness_cells, -floor.reach)..=min(
      place + stiffness_cells,
      floor.reach,
    ) {
      share = F32(stiffness_cells - (near - place).abs()) / (stiffness_cells * stiffness_cells)
      loads[near + floor.reach] += F32(fans) * share
    }
  }

  loads
}

test "the floor rises where a ripple is, and nowhere else, and then settles" {
  var ripples = Floor(), deck = Deck()
  ripples.strike(-150, 1000)
  for tick in 1..=400 {
    ripples.step()
    deck.follow(ripples)
    if tick == 50 {
      expect deck.lift_at(-104) > 0.3
      expect deck.lift_at(-70) == 0 and deck.lift_at(104) == 0
    }
  }

  expect deck.planks.all(plank => plank.lift.abs() < 0.001)
}
