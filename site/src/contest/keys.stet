// A stroke that's made by keys.
part of contest

pub fn Contest.begin_on_light(edit self) {
  spec shown = (old @baton).pace_light(old @stadium)
  claim if not old @is_watching() and old @grip == :lifted and shown is some(cue) {
    @grip == :keys and @baton.held?.place == cue.place
  } else {
    identical(self, old self)
  }

  if @is_watching() or @grip != :lifted { return }
  light = @baton.pace_light(@stadium) else return
  @grip = :keys
  @baton.sweep_to(light.place, edit @stadium)
}

// A key stays held from one stroke or round to the next.
pub fn Contest.hold(edit self, arrow: Arrow, is_held: Bool) { @arrows.set(arrow, is_held) }

pub fn Contest.lift_keys(edit self) {
  if @grip != :keys { return }
  @grip = :lifted
  @baton.lift()
}

// A key that's let go in another window is never reported.
pub fn Contest.lose_focus(edit self) {
  @lift_keys()
  @arrows = Arrows {}
}

fn lift_keys_at_take_off(edit grip: Grip, edit baton: Baton, stadium: Stadium) {
  if grip != :keys or stadium.flight is none { return }
  grip = :lifted
  baton.lift()
}
