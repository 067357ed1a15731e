// Helpers that look at the page's picture. They take places in meters from the athlete's mat. In
// the window that `open_page` gives, a meter is 6 pixels, and an even crater's mat is at (330,
// 301).
import test_tabs { BrowserTab, TestColor, css, wait }

// Drawing in software is slow, so it's only turned on for one frame at a time.
pub fn look(tab: BrowserTab) {
  tab.set_gpu_drawing(true)
  wait(100ms)
  tab.set_gpu_drawing(false)
}

pub fn color(tab: BrowserTab, x: F64, y: F64) -> TestColor {
  tab.color_at(css("canvas"), 330.0 + x * 6.0, 301.3 - y * 6.0)
}

// The mean color of a few pixels, since a single one may fall on a star or between two fans.
pub fn patch(tab: BrowserTab, x: F64, y: F64) -> TestColor {
  seen = List.filled_by(5, k => color(tab, x + F64(k - 2) / 5.0, y + F64(k - 2) / 5.0))
  TestColor {
    r: seen.sum(it => it.r) / 5,
    g: seen.sum(it => it.g) / 5,
    b: seen.sum(it => it.b) / 5,
    a: 255,
  }
}

// How many of 40 points along a level line are bright, starting from x.
pub fn specks(tab: BrowserTab, x: F64, y: F64) -> Int {
  List.filled_by(40, k => color(tab, x + F64(k) / 4.0, y)).count(seen => seen.r > 130)
}

pub fn is_dark(seen: TestColor) -> Bool { max(seen.r, max(seen.g, seen.b)) < 70 }

pub fn is_white(seen: TestColor) -> Bool { min(seen.r, min(seen.g, seen.b)) > 170 }

// Bare terraces are a dull indigo, which no suit is.
pub fn is_bare(seen: TestColor) -> Bool { seen.r < 70 and seen.g < 70 and 30 < seen.b < 105 }
