// A stroke that's made by the mouse or a finger.
part of contest

pub fn Contest.begin_stroke(edit self, place: Place) {
  proved require @grip != :keys

  @lift()
  @grip = :pointer(place)
  @baton.sweep_to(place, edit @stadium)
}

pub fn Contest.drag(edit self, place: Place) {
  if @grip is :pointer(_) { @grip = :pointer(place) }
}

pub fn Contest.lift(edit self) {
  :pointer(aim) = @grip else return
  @grip = :lifted
  @baton.sweep_to(aim, edit @stadium)
  @baton.lift()
}

// The baton glides after the pointer, so that a jerky hand still raises a smooth sheet.
fn glide(from: Place, aim: Place) -> Place {
  stride = (aim - from).abs().ceil_div(6)
  if aim < from { from - stride } else { from + stride }
}
