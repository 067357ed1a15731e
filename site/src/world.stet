// All that changes as the page runs. None of it is on the GPU, so it outlasts the loss of one.
import shading { Vec2, vec2 }
import ./baton { Baton }
import ./camera { Camera }
import ./crater { Crater }
import ./deck { Deck }
import ./stadium { Stadium }

pub type World {
  pub readonly stadium: Stadium,
  pub readonly baton: Baton = Baton(),
  pub readonly deck: Deck = Deck(),
  pub readonly ticks: Int = 0,
  window: Vec2 = vec2(1280, 800),
}

pub fn World.new() -> World { World { stadium: Stadium(:tranquility) } }

pub fn World.crater(self) -> Crater { Crater(@stadium.round) }

pub fn World.camera(self) -> Camera { Camera.wide(@crater(), @window) }

pub fn World.resize(edit self, width: Int, height: Int) {
  @window = vec2(F32(max(width, 1)), F32(max(height, 1)))
}

// `across` runs from 0 at the left of the window to 1 at the right.
pub fn World.sweep(edit self, across: F32) {
  place = @crater().place_at(@camera().from_window(vec2(across, 0)).x)
  @baton.sweep_to(place, edit @stadium)
}

pub fn World.lift(edit self) { @baton.lift() }

pub fn World.step(edit self) {
  @ticks += 1
  @stadium.step()
  @baton.step()
  @deck.follow(@stadium.floor)
}
