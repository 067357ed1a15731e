// The answer to a wave that doesn't launch her, in the page.
import test_tabs { css, wait }
import ../test_helpers/gestures { sweep }
import ../test_helpers/tabs { open_stadium }

with test_tabs

test "a short stroke is told that it wasn't enough, until the next one" {
  set_time_limit(5m)
  tab = open_stadium()
  sweep(tab, -12.0, -9.0, 3)
  wait(7.5s)
  expect tab.texts(css(".remark > *"))
    == ["Not enough to lift her", "Too many fans never left their seats."]
  sweep(tab, -46.0, -46.0, 1)
  expect tab.is_visible("Drag from the rim to the middle")
}
