import test_tabs { BrowserTab, TestColor, css, open_blank_tab, open_tab, wait }

with test_tabs

// In a window of this size, a meter of the first crater is 6 pixels, and the mat is at (317, 324).
fn open_stadium() -> BrowserTab {
  tab = open_blank_tab()
  tab.add_gpu()
  tab.resize(634, 400)
  tab.set_frame_rate(10)
  tab.visit("/")
  tab.set_gpu_drawing(false)
  wait(200ms)
  tab
}

// Drawing in software is slow, so it's only turned on for a look.
fn look(tab: BrowserTab) {
  tab.set_gpu_drawing(true)
  wait(100ms)
  tab.set_gpu_drawing(false)
}

fn color(tab: BrowserTab, x: Int, y: Int) -> TestColor {
  tab.color_at(css("canvas"), F64(x), F64(y))
}

fn brightness(seen: TestColor) -> Int { max(seen.r, max(seen.g, seen.b)) }

test "the Earth hangs in a black sky, over gray rock" {
  tab = open_stadium()
  look(tab)
  (earth, rock) = (color(tab, 380, 85), color(tab, 335, 343))
  expect earth.b > 150 and earth.b > earth.r
  expect brightness(color(tab, 200, 120)) < 50
  expect 60 < rock.r <= rock.b < 190
}

test "a browser with no GPU is told so" {
  expect open_tab("/").is_visible("This page needs WebGPU.")
}
