// The coach's tour, Show me, and taking the baton from her, in the page.
import test_tabs { becomes_true, css, wait }
import ../test_helpers/gestures { conduct_in_any_window, sweep, unspent }
import ../test_helpers/pixels { look, patch }
import ../test_helpers/tabs { header, open_page, open_stadium }

with test_tabs

test "the coach sweeps the green visitors first, and they're still seated when a press takes over" {
  set_time_limit(5m)
  tab = open_stadium()
  tab.click("Kepler")
  tab.click("Show me")
  wait(3.4s)
  look(tab)
  (visitors, home) = (patch(tab, -32.0, 10.0), patch(tab, 32.0, 10.0))
  expect visitors.g > 150 and visitors.g > visitors.r and home.r > home.g + 40
  expect tab.is_visible("The coach is conducting. Press anywhere to take the baton.")
  sweep(tab, 0.0, 0.0, 1)
  expect tab.is_visible("Sweep the green seats first. Let go, then sweep from the rim.")
}

test "a drag that takes the baton from the coach launches her" {
  set_time_limit(5m)
  tab = open_page()
  tab.resize(1100, 620)
  wait(1s)
  conduct_in_any_window(tab)
  wait(5.5s)
  expect tab.texts(css(".remark > *")) == ["She caught 100,000 ripples", unspent]
}

test "her own round waits through the coach's tour, a pass and a new final" {
  set_time_limit(5m)
  tab = open_page()
  tab.click("Tycho")
  wait(50s)
  expect becomes_true(10s, () => header(tab) == ["Kepler · bar at 100.0 m"])
  for button in ["Final", "Pass", "Card", "New final", "Practice"] { tab.click(button) }
  expect header(tab) == ["Tycho · bar at 95.0 m"]
  expect tab.texts(css(".remark p")) == ["Start on the long side. The short side will join in."]
}
