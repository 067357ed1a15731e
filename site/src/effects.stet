// What throws up dust, sparks and confetti, and when.
import shading { mix, random, vec2 }
import ./crater { Crater, meters }
import ./crowd
import ./dust { Dust, Puff }
import ./flight { Flight, Verdict }
import ./gravity
import ./stadium { Stadium }
import ./uprights

pub fn follow(edit dust: Dust, stadium: Stadium) {
  under_fans(edit dust, stadium)
  jump = stadium.flight else return
  around_athlete(edit dust, jump, jump.verdict(stadium.bar))
  at_bar(edit dust, jump, stadium)
}

fn under_fans(edit dust: Dust, stadium: Stadium) {
  crater = Crater(stadium.round)
  for id, column in stadium.columns {
    if column != :leaping(crowd.first_landing) { continue }
    x = crater.x_of(F32(stadium.round.place_of(id)))
    dust.throw(Puff {
      kind: :moon_dust,
      at: vec2(x, crater.floor_at(x)),
      speed: 110,
      scatter: 75,
      life: 150,
    })
  }
}

fn around_athlete(edit dust: Dust, jump: Flight, verdict: Verdict) {
  (at, force) = (vec2(0, meters(jump.height())), F32(jump.speed()))
  splash = Puff { kind: :moon_dust, at, speed: force * 0.16, scatter: force * 0.11, life: 190 }
  if jump.age == 0 {
    dust.throw(splash, handfuls: 30)
    dust.throw(
      Puff { ..splash, kind: :sparks, speed: force * 0.5, scatter: force * 0.2 },
      handfuls: 25,
    )
  } else if jump.age == jump.speed() {
    dust.throw(splash, handfuls: if verdict == :cleared { 8 } else { 200 })
    if verdict == :cleared {
      dust.throw(Puff { ..splash, kind: :confetti, speed: 170 }, handfuls: 20)
    }
  } else if jump.age < jump.top_age() - 40 and jump.age % 3 == 0 {
    // Sparks slip off her boots a little more slowly than she rises, and so trail behind her.
    climb = F32(jump.speed() - gravity.pull * jump.age)
    dust.throw(Puff {
      kind: :sparks,
      at: at - vec2(0, 1),
      speed: climb * 0.55,
      scatter: 55,
      life: 80,
    })
  }
}

// Confetti is fired as she goes over the top, so that she falls through it.
fn at_bar(edit dust: Dust, jump: Flight, stadium: Stadium) {
  bar = stadium.bar
  burst = Puff { kind: :confetti, at: vec2(0, meters(bar)), speed: 130, scatter: 130, life: 480 }
  if stadium.outcome() is some((:arched_early | :not_arched, 0)) {
    dust.throw(Puff { ..burst, kind: :sparks }, handfuls: 60)
  } else if jump.age == jump.top_age() + 1 and jump.verdict(bar) == :cleared {
    for x in [-uprights.mast_x, uprights.mast_x] {
      dust.throw(Puff { ..burst, at: vec2(x, meters(bar)) }, handfuls: 30)
    }
  }
}

// For a gold medal, cannons all over the terraces fire confetti and sparks by turns.
pub fn salute(edit dust: Dust, crater: Crater, tick: Int) {
  if tick % 8 != 0 { return }
  x = mix(crater.left_rim.x, crater.right_rim.x, random(2 * tick))
  shot = Puff {
    kind: if tick % 24 == 0 { :sparks } else { :confetti },
    at: vec2(x, crater.floor_at(x)),
    speed: mix(300, 750, random(2 * tick + 1)),
    scatter: 70,
    life: 700,
  }

  dust.throw(shot, handfuls: 5)
}
