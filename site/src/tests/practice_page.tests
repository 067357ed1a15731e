// Practice's score, and which round comes next, in the page.
import test_tabs { becomes_true, css, wait }
import ../test_helpers/gestures { arch_on_green, await_take_off, conduct }
import ../test_helpers/tabs { header, open_page, open_stadium }

with test_tabs

test "the page calls a winning jump, scores it, and moves on to the next round" {
  set_time_limit(5m)
  tab = open_stadium()
  expect tab.texts(css("hgroup p")) == ["Tranquility · bar at 75.0 m"]
  expect tab.is_visible("Drag from the rim to the middle")
  tab.click("Sound")
  conduct(tab)
  wait(5.5s)
  expect tab.is_visible("She caught 100,000 ripples")
  arch_on_green(tab, within: 6s)
  expect becomes_true(1s, () => tab.texts(css(".her-mark")) == ["122.4 m"])
  wait(5s)
  expect tab.is_visible("She's over!")
  wait(5s)
  expect tab.texts(css("hgroup p")) == ["Copernicus · bar at 88.0 m", "Best 122.5 m · 0 misses"]
  expect tab.texts(css(".won")) == ["1"]

  // Space went to her arch, and not to the button that had been clicked.
  expect tab.attribute("Sound", "aria-pressed") == "true"
}

test "README.md's first bar goes as it says" {
  set_time_limit(5m)
  tab = open_page()
  wait(1s)
  tab.press("r")
  expect tab.is_visible("Drag from the rim to the middle")
  tab.press("down")
  tab.key_down("right")
  wait(1s)
  tab.key_up("right")
  wait(1s)
  tab.key_down("right")
  wait(1s)
  tab.key_up("right")
  tab.press("up")
  await_take_off(tab)
  expect tab.texts(css(".remark h2")) == ["She caught 79,860 ripples"]
  arch_on_green(tab)
  expect becomes_true(5s, () => tab.is_visible("She's over!"))
  expect tab.texts(css(".remark p")) == ["95.7 m beats Pip Okafor of Ceres."]
  wait(7s)
  expect header(tab) == ["Copernicus · bar at 88.0 m", "Best 95.7 m · 0 misses"]
}
