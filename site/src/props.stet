// Gathers all that's drawn in strokes, from far to near.
import shading { smoothstep }
import ./athlete
import ./crossbar
import ./lights
import ./places { Athlete }
import ./sketch { Sketch }
import ./springs
import ./stadium { Stadium }
import ./uprights
import ./world { World }

pub fn behind_fans(world: World) -> Sketch {
  var sketch = Sketch()
  uprights.draw_masts(edit sketch)
  lights.draw_lamps(edit sketch, world.contest.stadium.round, world.deck)
  sketch
}

pub fn in_front_of_fans(world: World, seconds: F32) -> Sketch {
  // The green ring is drawn just while a press would take her over.
  spec seen = world.contest.stadium
  claim if seen.flight?.is_time_to_arch(seen.bar) == true {
    Sketch.ring(color: athlete.ring_green) called
  } else {
    Sketch.ring(color: athlete.ring_green) never called
  }

  (stadium, baton) = (world.contest.stadium, world.contest.baton)
  round = stadium.round
  var sketch = Sketch()
  who: Athlete = if world.contest.is_rivals_turn() { :rival(round) } else { :her }
  if who == :her {
    uprights.draw_rival(edit sketch, round, stadium.bar, rivals_glee(stadium), seconds)
  }

  springs.draw(edit sketch, world.deck, round)
  draw_jump(edit sketch, stadium, world.deck.lift_at(0), seconds, who)
  uprights.draw_mat(edit sketch, world.deck.lift_at(0))
  if baton.pace_light(stadium) is some(cue) {
    lights.draw_pace(edit sketch, cue, world.crater(), seconds)
  }

  if baton.held is some(cue) { lights.draw_baton(edit sketch, cue, round) }
  sketch
}

fn rivals_glee(stadium: Stadium) -> F32 {
  (verdict, since) = stadium.outcome() else return 0
  smoothstep(0, 20, F32(since)) * (if verdict == :cleared { -1 } else { 1 })
}

// She goes up in front of the bar, and comes down behind it if she's cleared it.
fn draw_jump(edit sketch: Sketch, stadium: Stadium, ground: F32, seconds: F32, who: Athlete) {
  bar = stadium.bar
  her = if stadium.flight is some(jump) {
    athlete.jumping(jump, bar, ground, who: who)
  } else {
    athlete.waiting(ground, seconds, who)
  }

  is_behind =
    stadium.flight is some(jump) and jump.age > jump.top_age() and jump.verdict(bar) == :cleared

  if is_behind { her.draw(edit sketch) }
  uprights.draw_bar(edit sketch, bar, crossbar.knocked_for(stadium))
  if not is_behind { her.draw(edit sketch) }
  if stadium.flight is some(jump) { athlete.draw_arch_cue(edit sketch, jump, bar, her.hips) }
}
