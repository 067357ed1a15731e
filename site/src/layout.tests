// Tests of how the page's text and its picture share the window.
import test_tabs { css, wait }
import ./viewer { look, open_stadium }

with test_tabs

test "on a phone held sideways, the pace light doesn't shine under the commentary" {
  set_time_limit(5m)
  tab = open_stadium()
  tab.resize(780, 390)
  tab.click("Show me")
  wait(4.1s)
  look(tab)

  // The light is now about 9 meters left of the mat, and the rock has no gold in it.
  top = tab.bounding_box(css(".remark")).y
  golds = [top - 28.0, top + 2.0].map(y => {
    row = List.filled_by(50, k => tab.color_at(css("canvas"), 310.0 + F64(k), y))
    row.any(seen => seen.r > 150 and seen.r > seen.b + 30)
  })

  expect golds == [true, false]
}
