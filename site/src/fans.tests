import ./falling { expect_free_fall }
import ./rounds { Cue, Round }

// A fan of no size, whose corners are all at their boots.
fn speck(id: ColumnId, seat: Seat, quirk: u8) -> Fan {
  depth = F32(seat) / 250
  Fan {
    column: u16(id),
    seat: u8(seat),
    depth,
    across: 0,
    height: 0,
    shade: depth,
    quirk: F32(quirk) / 256,
  }
}

test "any fan is drawn in free fall, from their seat and back to it" (
  round: Round,
  id: ColumnId,
  seat: Seat,
  quirk: u8,
) {
  expect_leap(round, speck(id, seat, quirk))
}

test "a visitor is drawn in free fall too" {
  expect Round.kepler.team_at(Round.kepler.place_of(50)) == :visitors
  expect_leap(:kepler, speck(50, 100, 7))
}

fn expect_leap(round: Round, fan: Fan) {
  (id, crater, deck, kit) = (Int(fan.column), Crater(round), Deck(), seating.kit_for(round))
  var stadium = Stadium(round), path = List<Vec2>()
  stadium.cue(Cue { place: round.place_of(id) })
  while stadium.columns[id] is :dawdling(_) { stadium.step() }
  for _ in 0..=300 {
    (at, _) = corner_of(fan, 0, Slice(id, stadium, crater, deck), kit, 0) else panic("not drawn")
    path.push(at)
    stadium.step()
  }

  landing = 240 + Int(fan.seat) / 5
  expect_free_fall(path[..=landing].map(at => at.y))
  expect path[landing..].all(at => (at - path[0]).length() < 0.001)
}
