// Helpers that play the page by mouse, finger and keys. They take places as pixels.tests does.
import shading { vec2 }
import test_tabs { BoundingBox, BrowserTab, becomes_true, css, wait }
import ./tabs { header }
import ./twin { in_pixels, twin_of }

fn pixel_for(x: F64) -> (F64, F64) { (330.0 + x * 6.0, 230.0) }

pub fn point(tab: BrowserTab, x: F64) {
  (across, down) = pixel_for(x)
  tab.point_at(css("canvas"), across, down)
}

// Points at the middle of a box, whatever is there.
pub fn point_into(tab: BrowserTab, box: BoundingBox) {
  tab.point_at(css("main"), box.x + box.width / 2.0, box.y + box.height / 2.0)
}

// Clicks in the middle of a box. A test's own click refuses a button that's greyed out.
pub fn click_in(tab: BrowserTab, box: BoundingBox) {
  point_into(tab, box)
  tab.pointer_down()
  tab.pointer_up()
}

// Taps the middle of a box, whatever is there.
pub fn tap_in(tab: BrowserTab, box: BoundingBox) {
  tab.finger_down(css("main"), box.x + box.width / 2.0, box.y + box.height / 2.0)
  tab.finger_up()
}

// Drags for so many tenths of a second. `pixel_at` says where the pointer is after each, from 0.
fn drag(tab: BrowserTab, tenths: Int, pixel_at: fn(Int) -> (F64, F64)) {
  for step in 0..=tenths {
    if step > 0 { wait(100ms) }
    (across, down) = pixel_at(step)
    tab.point_at(css("canvas"), across, down)
    if step == 0 { tab.pointer_down() }
  }

  tab.pointer_up()
}

// Drags from one place to another, in so many tenths of a second.
pub fn sweep(tab: BrowserTab, from: F64, to: F64, tenths: Int) {
  drag(tab, tenths, step => pixel_for(from + (to - from) * F64(step) / F64(tenths)))
}

// Sweeps the first crater from its rim to its middle, at the speed of a ripple.
pub fn conduct(tab: BrowserTab) { sweep(tab, -46.4, -5.6, 34) }

// The same sweep, in a window of any size.
pub fn conduct_in_any_window(tab: BrowserTab) {
  twin = twin_of(tab, :tranquility)
  drag(tab, 34, step => in_pixels(twin, vec2(-46.4 + 1.2 * F32(step), 12)))
}

// Where a cell of Shackleton's left stand is in the window. Its floor is uneven, and its mat is 9.4
// meters right of the middle.
fn in_shackleton(cells_out: Int) -> F64 {
  9.4 - (F64(cells_out) + 8.4 * (F64(max(cells_out - 30, 0)) / 24.0).sin()) / 5.0
}

// Sweeps down that stand at a ripple's speed, which is six cells in a tenth of a second.
pub fn sweep_shackleton(tab: BrowserTab, cells_out: Int, tenths: Int) {
  drag(tab, tenths, step => pixel_for(in_shackleton(cells_out - 6 * step)))
}

pub fn touch(tab: BrowserTab, finger: Int, x: F64) {
  (across, down) = pixel_for(x)
  tab.finger_down(css("canvas"), across, down, finger: finger)
}

pub fn slide(tab: BrowserTab, finger: Int, x: F64) {
  (across, down) = pixel_for(x)
  tab.finger_move(css("canvas"), across, down, finger: finger)
}

// Keeps time by keys, for so many beats of two fifths of a second.
pub fn follow_light(tab: BrowserTab, beats: Int) {
  tab.press("down")
  for _ in 0..beats {
    tab.key_down("right")
    wait(200ms)
    tab.key_up("right")
    wait(200ms)
  }

  tab.press("up")
}

// What the page says while she's rising toward a bar that she can reach, with her press unspent.
pub const unspent = "You get one press. Wait for the ring to turn green."

pub fn await_take_off(tab: BrowserTab) { expect becomes_true(9s, () => tab.is_visible(unspent)) }

pub fn await_green(tab: BrowserTab, within: Duration = 12s) {
  expect becomes_true(within, () => tab.is_visible("Arch now!"))
}

pub fn arch_on_green(tab: BrowserTab, within: Duration = 12s) {
  await_green(tab, within: within)
  tab.press("space")
}

pub fn tab_to_and_press(tab: BrowserTab, button: Str) {
  for _ in 0..12 {
    if tab.is_focused(button) { break }
    tab.press("tab")
  }

  expect tab.is_focused(button)
  tab.press("enter")
}

// Begins a try by keys, and leaves it at once.
pub fn miss(tab: BrowserTab) {
  tab.press("r")
  follow_light(tab, 2)
  tab.press("r")
}

// Presses Raise for as long as it's available, and returns what the header says after each press.
pub fn raise_fully(tab: BrowserTab) -> List<Text> {
  var said = List<Text>()
  while not tab.is_disabled("Raise") {
    tab.click("Raise")
    said.push(header(tab)[0])
  }

  said
}
