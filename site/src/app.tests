import test_tabs { BrowserTab, TestColor, css, open_blank_tab, open_tab, wait }

with test_tabs

// In a window of this size, a meter of the first crater is 6 pixels, and the mat is at (317, 324).
fn open_stadium() -> BrowserTab {
  tab = open_blank_tab()
  tab.add_gpu()
  tab.resize(634, 400)
  tab.set_frame_rate(10)
  tab.visit("/")
  tab.set_gpu_drawing(false)
  wait(200ms)
  tab
}

// Drawing in software is slow, so it's only turned on for a look.
fn look(tab: BrowserTab) {
  tab.set_gpu_drawing(true)
  wait(100ms)
  tab.set_gpu_drawing(false)
}

fn color(tab: BrowserTab, x: Int, y: Int) -> TestColor {
  tab.color_at(css("canvas"), F64(x), F64(y))
}

fn brightness(seen: TestColor) -> Int { max(seen.r, max(seen.g, seen.b)) }

test "the Earth hangs in a black sky, over gray rock" {
  set_time_limit(5m)
  tab = open_stadium()
  look(tab)
  (earth, rock) = (color(tab, 380, 85), color(tab, 335, 343))
  expect earth.b > 150 and earth.b > earth.r
  expect brightness(color(tab, 200, 120)) < 50
  expect 60 < rock.r <= rock.b < 190
}

// The mean color of a few pixels, since a single one may fall between two fans.
fn patch(tab: BrowserTab, x: Int, y: Int) -> TestColor {
  seen = List.filled_by(6, k => color(tab, x + k - 3, y + k - 3))
  TestColor {
    r: seen.sum(it => it.r) / 6,
    g: seen.sum(it => it.g) / 6,
    b: seen.sum(it => it.b) / 6,
    a: 255,
  }
}

fn point(tab: BrowserTab, x: Int) { tab.point_at(css("canvas"), F64(x), 230.0) }

// Drags from one x to another, in so many tenths of a second.
fn sweep(tab: BrowserTab, from: Int, to: Int, tenths: Int) {
  point(tab, from)
  tab.pointer_down()
  for step in 1..=tenths {
    wait(100ms)
    point(tab, from + (to - from) * step / tenths)
  }

  tab.pointer_up()
}

test "swept fans rise into the sky on both sides, and come down again" {
  set_time_limit(5m)
  tab = open_stadium()
  point(tab, 150)
  look(tab)
  expect patch(tab, 155, 255).r > 80
  sweep(tab, 40, 100, 1)
  wait(2s)
  look(tab)
  expect patch(tab, 85, 125).b > 110 and patch(tab, 549, 125).b > 110
  expect brightness(patch(tab, 70, 235)) < 70
  expect patch(tab, 155, 255).r > 80
  wait(3.5s)
  look(tab)
  expect brightness(patch(tab, 85, 125)) < 50
}

test "a browser with no GPU is told so" {
  expect open_tab("/").is_visible("This page needs WebGPU.")
}
