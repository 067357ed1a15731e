// The last bar can be cleared in the page. practice_page.tests clears the first.
import test_tabs { css, wait }
import ../test_helpers/gestures { await_green, sweep_shackleton }
import ../test_helpers/tabs { open_stadium }

with test_tabs

test "two strokes and a click clear the last bar, in an uneven crater with visitors" {
  set_time_limit(5m)
  tab = open_stadium()
  tab.click("Shackleton")
  sweep_shackleton(tab, 255, 11)
  wait(900ms)
  sweep_shackleton(tab, 283, 43)
  wait(8s)
  await_green(tab, within: 4s)
  tab.pointer_down()
  tab.pointer_up()
  wait(3.5s)
  expect tab.is_visible("She's over!")
  expect tab.texts(css(".won")) == ["6"]
}
