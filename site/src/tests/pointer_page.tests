// Conducting by mouse or finger, in the page.
import test_tabs { css, wait }
import ../test_helpers/gestures { click_in, slide, sweep, touch }
import ../test_helpers/pixels { color, is_bare, is_white, look, patch }
import ../test_helpers/saves { Save, open_with }
import ../test_helpers/tabs { make_room_for_keys, open_page, open_stadium }

with test_tabs

test "a lopsided crater is drawn lopsided, and a press finds the fans who are under it" {
  set_time_limit(5m)
  tab = open_stadium()
  tab.click("Tycho")
  sweep(tab, 30.0, 36.0, 1)
  wait(1.5s)
  look(tab)

  // The mat is now 14 meters right of the window's middle, so the echo is from -8 to -2.
  expect is_white(color(tab, 14.0, 2.5))
  expect is_bare(patch(tab, 33.0, 5.0)) and is_bare(patch(tab, -5.0, 4.0))
  expect patch(tab, 42.0, 8.0).b > 120 and patch(tab, -43.0, 24.0).b > 120
}

test "of two fingers only the latest conducts, and R starts the round over" {
  set_time_limit(5m)
  tab = open_stadium()
  touch(tab, 1, -12.0)
  touch(tab, 2, -46.0)
  slide(tab, 1, -20.0)
  tab.finger_up(finger: 1)
  slide(tab, 2, -36.0)
  tab.finger_up(finger: 2)
  wait(2s)
  look(tab)
  expect is_bare(patch(tab, -41.0, 15.0)) and patch(tab, -32.0, 7.0).r > 120
  tab.press("r")
  make_room_for_keys(tab)
  wait(500ms)
  look(tab)
  expect patch(tab, -41.0, 15.0).r > 110
}

test "a right click neither takes the baton from the coach nor cuts a rival short" {
  set_time_limit(5m)
  tab = open_page()
  tab.right_click(css("canvas"))
  expect tab.is_visible("The coach is conducting. Press anywhere to take the baton.")
  tab.click("Final")
  tab.right_click(css("canvas"))
  expect tab.is_visible("Pip Okafor of Ceres jumps first")
}

test "a greyed-out button neither cuts a rival short nor takes the baton from the coach" {
  set_time_limit(5m)
  tab = open_with(Save { marks: "– – – – –" })
  click_in(tab, tab.bounding_box("Raise"))
  expect tab.is_visible("The coach is conducting. Press anywhere to take the baton.")
  tab.click("Final")
  wait(1s)
  click_in(tab, tab.bounding_box("Pass"))
  expect tab.is_visible("Vega Lindqvist of Pluto jumps first")
}
