// Helpers for the tests that open the page and look at it. They take places in meters from the
// athlete's mat. In their window a meter is 6 pixels, and an even crater's mat is at (330, 301).
import test_tabs { BoundingBox, BrowserTab, TestColor, becomes_true, css, open_blank_tab, wait }

pub fn open_page(has_touch: Bool = false) -> BrowserTab {
  tab = open_blank_tab()
  tab.add_gpu()
  if has_touch { tab.add_touch_screen() }
  tab.resize(660, 410)
  tab.set_frame_rate(10)
  tab.visit("/")
  tab.set_gpu_drawing(false)
  tab
}

pub fn reload(tab: BrowserTab) {
  tab.reload()
  tab.set_gpu_drawing(false)
}

// A page in a browser that has this record saved.
pub fn open_with(record: Str, has_touch: Bool = false) -> BrowserTab {
  tab = open_page(has_touch: has_touch)
  tab.store(:local, "everybody-jump", `{"claims":1,"record":` + record + "}")
  reload(tab)
  tab
}

// Takes over from the coach in the first round, and waits for the picture to fade in.
pub fn open_stadium() -> BrowserTab {
  tab = open_page()
  tab.click("Tranquility")
  wait(500ms)
  tab
}

// Begins a final, and cuts the first rival short.
pub fn open_final() -> BrowserTab {
  tab = open_page()
  tab.click("Final")
  tab.press("r")
  make_room_for_keys(tab)
  wait(500ms)
  tab
}

// The first key brings up a row that names them all. This makes room for it below the picture.
pub fn make_room_for_keys(tab: BrowserTab) { tab.resize(660, 438) }

// Drawing in software is slow, so it's only turned on for one frame at a time.
pub fn look(tab: BrowserTab) {
  tab.set_gpu_drawing(true)
  wait(100ms)
  tab.set_gpu_drawing(false)
}

pub fn color(tab: BrowserTab, x: F64, y: F64) -> TestColor {
  tab.color_at(css("canvas"), 330.0 + x * 6.0, 301.3 - y * 6.0)
}

// The mean color of a few pixels, since a single one may fall on a star or between two fans.
pub fn patch(tab: BrowserTab, x: F64, y: F64) -> TestColor {
  seen = List.filled_by(5, k => color(tab, x + F64(k - 2) / 5.0, y + F64(k - 2) / 5.0))
  TestColor {
    r: seen.sum(it => it.r) / 5,
    g: seen.sum(it => it.g) / 5,
    b: seen.sum(it => it.b) / 5,
    a: 255,
  }
}

pub fn is_dark(seen: TestColor) -> Bool { max(seen.r, max(seen.g, seen.b)) < 70 }

pub fn point(tab: BrowserTab, x: F64) { tab.point_at(css("canvas"), 330.0 + x * 6.0, 230.0) }

// Points at the middle of a box, whatever is there.
pub fn point_into(tab: BrowserTab, box: BoundingBox) {
  tab.point_at(css("main"), box.x + box.width / 2.0, box.y + box.height / 2.0)
}

// Drags from one place to another, in so many tenths of a second.
pub fn sweep(tab: BrowserTab, from: F64, to: F64, tenths: Int) {
  point(tab, from)
  tab.pointer_down()
  for step in 1..=tenths {
    wait(100ms)
    point(tab, from + (to - from) * F64(step) / F64(tenths))
  }

  tab.pointer_up()
}

// Sweeps the first crater from its rim to its middle, at the speed of a ripple.
pub fn conduct(tab: BrowserTab) { sweep(tab, -46.4, -5.6, 34) }

pub fn is_white(seen: TestColor) -> Bool { min(seen.r, min(seen.g, seen.b)) > 170 }

// How many of 40 points along a level line are bright, starting from x.
pub fn specks(tab: BrowserTab, x: F64, y: F64) -> Int {
  List.filled_by(40, k => color(tab, x + F64(k) / 4.0, y)).count(seen => seen.r > 130)
}

// Bare terraces are a dull indigo, which no suit is.
pub fn is_bare(seen: TestColor) -> Bool { seen.r < 70 and seen.g < 70 and 30 < seen.b < 105 }

// Where a cell of Shackleton's left stand is in the window. Its floor is uneven, and its mat is 9.4
// meters right of the middle.
fn in_shackleton(cells_out: Int) -> F64 {
  9.4 - (F64(cells_out) + 8.4 * (F64(max(cells_out - 30, 0)) / 24.0).sin()) / 5.0
}

// Sweeps down that stand at a ripple's speed, which is six cells in a tenth of a second.
pub fn sweep_shackleton(tab: BrowserTab, cells_out: Int, tenths: Int) {
  point(tab, in_shackleton(cells_out))
  tab.pointer_down()
  for step in 1..=tenths {
    wait(100ms)
    point(tab, in_shackleton(cells_out - 6 * step))
  }

  tab.pointer_up()
}

pub fn touch(tab: BrowserTab, finger: Int, x: F64) {
  tab.finger_down(css("canvas"), 330.0 + x * 6.0, 230.0, finger: finger)
}

pub fn slide(tab: BrowserTab, finger: Int, x: F64) {
  tab.finger_move(css("canvas"), 330.0 + x * 6.0, 230.0, finger: finger)
}

// Keeps time by keys, for so many beats of two fifths of a second.
pub fn follow_light(tab: BrowserTab, beats: Int) {
  tab.press("down")
  for _ in 0..beats {
    tab.key_down("right")
    wait(200ms)
    tab.key_up("right")
    wait(200ms)
  }

  tab.press("up")
}

pub fn arch_on_green(tab: BrowserTab) {
  expect becomes_true(12s, () => tab.is_visible("Arch now!"))
  tab.press("space")
}

pub fn tab_to_and_press(tab: BrowserTab, button: Str) {
  for _ in 0..12 {
    if tab.is_focused(button) { break }
    tab.press("tab")
  }

  expect tab.is_focused(button)
  tab.press("enter")
}

// Begins a try by keys, and leaves it at once.
pub fn miss(tab: BrowserTab) {
  tab.press("r")
  follow_light(tab, 2)
  tab.press("r")
}

pub fn header(tab: BrowserTab) -> List<Text> { tab.texts(css("hgroup p")) }

// The rows of the open card, with one space between cells.
pub fn card_rows(tab: BrowserTab) -> List<Text> {
  tab.texts(css(".lines tbody tr")).map(row => row.words().list().join(" "))
}
