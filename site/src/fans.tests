import ./rounds { Cue, Round }
import ./test_helpers/falling { expect_free_fall }

// A fan of no size, whose corners are all at their boots.
fn speck(id: ColumnId, seat: Seat, quirk: u8) -> Fan {
  depth = F32(seat) / 250
  Fan {
    column: u16(id),
    seat: u8(seat),
    depth,
    across: 0,
    height: 0,
    shade: depth,
    quirk: F32(quirk) / 256,
  }
}

test "any fan is drawn in free fall, from their seat and back to it" (
  round: Round,
  id: ColumnId,
  seat: Seat,
  quirk: u8,
) {
  expect_leap(round, speck(id, seat, quirk))
}

test "a visitor is drawn in free fall too" {
  expect Round.kepler.team_at(Round.kepler.place_of(50)) == :visitors
  expect_leap(:kepler, speck(50, 100, 7))
}

fn expect_leap(round: Round, fan: Fan) {
  (id, crater, deck, kit) = (Int(fan.column), Crater(round), Deck(), seating.kit_for(round))
  var stadium = Stadium(round), path = List<Vec2>()
  stadium.cue(Cue { place: round.place_of(id) })
  while stadium.columns[id] is :dawdling(_) { stadium.step() }
  for _ in 0..=300 {
    (at, _) = corner_of(fan, 0, Slice(id, stadium, crater, deck), kit, 0) else panic("not drawn")
    path.push(at)
    stadium.step()
  }

  landing = 240 + Int(fan.seat) / 5
  expect_free_fall(path[..=landing].map(at => at.y))
  expect path[landing..].all(at => (at - path[0]).length() < 0.001)
}

// Follows a fan while the whole crater is swept at so many tenths of a cell a tick. For each tick,
// it gives the heights at which the fan and their seat are drawn.
fn heights_in_wave(round: Round, fan: Fan, tenths: Int) -> List<(F32, F32)> {
  (id, crater, kit) = (Int(fan.column), Crater(round), seating.kit_for(round))
  var stadium = Stadium(round), deck = Deck(), heights = List<(F32, F32)>(), tick = 0
  while heights.is_empty() or stadium.columns[id] != :seated {
    stadium.cue(Cue { place: max(300 - tick * tenths / 10, 0) })
    stadium.step()
    deck.follow(stadium.floor)
    tick += 1
    if stadium.columns[id] == :seated { continue }
    slice = Slice(id, stadium, crater, deck)
    (boots, _) = corner_of(fan, 0, slice, kit, 0) else panic("not drawn")
    (seat, _) = corner_of(fan, 0, Slice { ..slice, age: 0 }, kit, 0) else panic("not drawn")
    heights.push((boots.y, seat.y))
  }

  heights
}

test "a ripple that passes under a fan doesn't move them in mid-air" {
  heights = heights_in_wave(:tranquility, speck(180, 249, 7), 10)
  expect_free_fall(heights.filter(((boots, seat)) => boots > seat + 2).map(((boots, _)) => boots))
}

type Tenths = Int where 5 <= it <= 40

test "however the floor bends, a fan is either on their seat or in free fall above it" (
  round: Round,
  id: ColumnId,
  seat: Seat,
  across: i8,
  speed: Tenths,
) {
  set_time_limit(5m)
  fan = Fan { ..speck(id, seat, 7), across: F32(across) / 100 }
  heights = heights_in_wave(round, fan, speed)
  expect heights.all(((boots, under)) => boots > under - 0.001)
  aloft = heights.filter(((boots, under)) => boots > under + 0.001).map(((boots, _)) => boots)
  expect aloft.size > 200
  expect_free_fall(aloft)
}
