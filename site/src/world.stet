// The contest, and how it looks just now. None of this is on the GPU, so it outlasts the loss of
// one.
import shading { Vec2, smoothstep, vec2 }
import ./camera { Camera, Clearing }
import ./contest { Contest }
import ./crater { Crater, meters }
import ./crossbar
import ./deck { Deck }
import ./dust { Dust }
import ./effects
import ./figure
import ./flight
import ./floor { Place }
import ./lights
import ./record { Record }

// The picture takes this many ticks to fade between craters.
const fade_ticks = 20

// `clearing` glides after `page_clearing`, so that a new line of text doesn't jolt the picture.
pub type World {
  pub contest: Contest,
  pub readonly deck: Deck = Deck(),
  pub readonly dust: Dust = Dust(),
  pub readonly ticks: Int = 0,
  window: Vec2 = vec2(1280, 800),
  clearing: Clearing = Clearing {},
  page_clearing: Clearing? = none,
}

// The page opens in the middle of the coach's first wave.
pub fn World.new(record: Record = Record()) -> World {
  var contest = Contest(record: record)
  for _ in 0..240 { contest.step() }
  World { contest }
}

pub fn World.crater(self) -> Crater { Crater(@contest.stadium.round) }

pub fn World.camera(self) -> Camera {
  wide = Camera.wide(@crater(), @window, @clearing)
  jump = @contest.stadium.flight else return wide
  wide.following(jump, @contest.stadium.bar, @clearing)
}

// The sign that points up to the bar. `across` is where the uprights are in the window. It stands
// aside for a jump that the camera doesn't follow, which would otherwise peak behind it.
pub data Marker { across: F32, is_aside: Bool }

// There's one while the bar is on its pegs, and above the clearing.
pub fn World.marker(self) -> Marker? {
  (stadium, seen) = (@contest.stadium, @camera())
  is_above = meters(stadium.bar) > seen.from_window(vec2(0, @clearing.top)).y
  if not is_above or crossbar.knocked_for(stadium) > 0 { return none }
  is_aside = stadium.flight is some(jump) and not camera.follows(jump) and not jump.has_landed()
  Marker { across: (seen.to_clip(Vec2.zero()).x + 1) / 2, is_aside }
}

// Whether a marker with these edges is clear of her, and of the pace light all along its path. They
// run from 0 to 1 across the window and down it.
pub fn World.has_room_for_marker(self, left: F32, right: F32, bottom: F32) -> Bool {
  (from, to) = (@camera().from_window(vec2(left, bottom)), @camera().from_window(vec2(right, 0)))
  feet = max(meters(@contest.stadium.flight?.height() else 0), @deck.lift_at(0))
  is_above_her = from.y > feet + figure.leg_length + figure.reach

  // One that's only on its way back from standing aside would soon be over her.
  is_beside_her = @marker()?.is_aside == true and to.x < -figure.reach
  light = max(lights.pace_top(@crater(), from.x), lights.pace_top(@crater(), to.x))
  (is_above_her or is_beside_her) and from.y > light
}

pub fn World.brightness(self) -> F32 {
  jump = @contest.closing_jump() else return smoothstep(-4, fade_ticks, F32(@contest.round_age))
  smoothstep(-4, fade_ticks, F32(jump.speed() + flight.rest_ticks - jump.age))
}

pub fn World.resize(edit self, width: Int, height: Int) {
  @window = vec2(F32(max(width, 1)), F32(max(height, 1)))
}

pub fn World.frame_in(edit self, clearing: Clearing) {
  if @page_clearing is none { @clearing = clearing }
  @page_clearing = clearing
}

// `across` runs from 0 at the left of the window to 1 at the right.
internal fn World.place_under(self, across: F32) -> Place {
  @crater().place_at(@camera().from_window(vec2(across, 0)).x)
}

// What a press of the pointer lands on. The overlay is all that the page lays over the stadium, but
// for its available buttons. So it includes the text, the tooltips and any greyed-out button.
pub type Target = stadium(across: F32) | overlay | available_button

// Each press of the pointer comes here once. `is_main` is false for a mouse's other buttons.
pub fn World.press(edit self, target: Target, is_main: Bool = true) {
  claim @contest.grip != :keys

  @contest.lift_keys()
  if not is_main { return }
  match target {
    :stadium(across) => @press_stadium(across)
    :overlay => @press_overlay()
    :available_button => {}
  }
}

// It takes the baton from the coach or a rival, arches her if she's in the air, and begins a stroke
// unless it's only meant for her arch, or for cutting a rival short.
fn World.press_stadium(edit self, across: F32) {
  proved require @contest.grip != :keys

  spec before = old @contest
  claim not @contest.is_watching() and identical(@contest.scorecard, before.scorecard)

  // A press that takes the baton inherits neither the ripples nor the jump of the coach or a rival.
  claim if before.is_watching() {
    @contest.stadium.floor.is_still() and @contest.stadium.flight is none
  }

  // Cutting a rival short costs her nothing. The fans stay seated, and the baton stays lifted.
  claim if before.is_rivals_turn() {
    @contest.stadium.is_at_rest()
      and @contest.grip == :lifted
      and not @contest.is_trying()
      and @contest.final.marks == before.final.marks
  }

  // Any other is her one press, wherever it lands.
  claim if not before.is_watching() {
    @contest.stadium.flight == before.stadium.flight?.pressed()
      and @contest.stadium.round == before.stadium.round
      and @contest.stadium.floor == before.stadium.floor
  }

  // The fans under it leap, unless it cuts a rival short, or she still has her press to use on a
  // jump that's undecided.
  spec is_hers = not before.is_watching()
    and before.stadium.flight is some(jump)
    and jump.arched_at is none
    and before.stadium.outcome() is none
  claim is_hers or before.is_rivals_turn() or every id, column in @contest.stadium.columns {
    if @contest.stadium.round.place_of(id) == @place_under(across) { column != :seated }
  }

  is_stroke = not @contest.is_rivals_turn() and not @is_soaring()
  @contest.take_over()
  @contest.arch()
  if is_stroke { @contest.begin_stroke(@place_under(across)) }
}

// Whether a press can only be meant for her arch. On a jump that's too low for the camera to
// follow, the stands stay in view and no bar is in reach, so a press there begins the next wave
// too.
fn World.is_soaring(self) -> Bool {
  jump = @contest.stadium.jump_awaiting_verdict() else return false
  not @contest.is_watching() and jump.can_arch() and camera.follows(jump)
}

fn World.press_overlay(edit self) {
  // From her take-off until its verdict it's her one press, and at other times it does nothing.
  spec before = old @contest
  claim if not before.is_watching()
      and before.stadium.flight is some(jump)
      and jump.age < jump.judged_at(before.stadium.bar) {
    @contest.stadium.flight == jump.pressed() and @contest.stadium.columns == before.stadium.columns
  } else {
    identical(self, old self)
  }

  if @contest.stadium.jump_awaiting_verdict() is not none { @contest.arch() }
}

// The Down key takes the baton from the coach or a rival, as a press does.
pub fn World.press_on_light(edit self) {
  claim if (old @contest).is_watching() {
    @contest.grip == :keys and @contest.stadium.floor.is_still() and @contest.stadium.flight is none
  }

  @contest.take_over()
  @contest.begin_on_light()
}

pub fn World.drag(edit self, across: F32) {
  // Moving the pointer never spends her press, or takes the baton from the coach.
  claim @contest.stadium == old @contest.stadium
  claim @contest.is_watching() == (old @contest).is_watching()

  @contest.drag(@place_under(across))
}

pub fn World.step(edit self) {
  // The contest and the dust keep the same time, and how things look has no say in the contest.
  claim identical(@contest, (old @contest).stepped())
  claim Dust.step.calls.size == 1

  if @contest.round_age == 0 { (@deck, @dust) = (Deck(), Dust()) }
  @ticks += 1
  if @page_clearing is some(goal) { @clearing += (goal - @clearing) * 0.2 }
  @contest.step()
  @deck.follow(@contest.stadium.floor)
  @dust.step()
  effects.follow(edit @dust, @contest.stadium)
  if @contest.is_honored() { effects.salute(edit @dust, @crater(), @contest.round_age) }
}
