// All that changes as the page runs. None of it is on the GPU, so it outlasts the loss of one.
import shading { Vec2, vec2 }
import ./baton { Baton }
import ./camera { Camera }
import ./crater { Crater }
import ./deck { Deck }
import ./stadium { Stadium }

pub type World {
  pub readonly stadium: Stadium,
  pub readonly baton: Baton = Baton(),
  pub readonly deck: Deck = Deck(),
  pub readonly ticks: Int = 0,
  window: Vec2 = vec2(1280, 800),
}

pub fn World.new() -> World { World { stadium: Stadium(:tranquility) } }

pub fn World.crater(self) -> Crater { Crater(@stadium.round) }

pub fn World.camera(self) -> Camera {
  wide = Camera.wide(@crater(), @window)
  if @stadium.flight is some(jump) { wide.following(jump, @stadium.round.bar) } else { wide }
}

pub fn World.resize(edit self, width: Int, height: Int) {
  @window = vec2(F32(max(width, 1)), F32(max(height, 1)))
}

// `across` runs from 0 at the left of the window to 1 at the right.
pub fn World.sweep(edit self, across: F32) {
  place = @crater().place_at(@camera().from_window(vec2(across, 0)).x)
  @baton.sweep_to(place, edit @stadium)
}

// A press arches her back if she's on her way to the bar, and otherwise begins a stroke.
pub fn World.press(edit self, across: F32) {
  is_soaring = @stadium.flight is some(jump)
    and jump.can_arch()
    and jump.top_height() >= camera.followed_height
  @arch()
  if not is_soaring { @sweep(across) }
}

pub fn World.arch(edit self) { @stadium.arch() }

pub fn World.lift(edit self) { @baton.lift() }

pub fn World.step(edit self) {
  @ticks += 1
  @stadium.step()
  @baton.step()
  @deck.follow(@stadium.floor)
}
