// What the page draws. These tests run the shaders, and look at the pixels.
import test_tabs { css, open_tab, wait }
import ../test_helpers/gestures { await_green, conduct, point, sweep }
import ../test_helpers/pixels { color, is_bare, is_dark, is_white, look, patch, specks }
import ../test_helpers/tabs { open_page, open_stadium }

with test_tabs

test "the Earth hangs in a black sky, over terraces of bright fans and gray rock" {
  set_time_limit(5m)
  tab = open_stadium()
  look(tab)
  (earth, rock) = (patch(tab, 9.0, 36.0), color(tab, -52.0, 15.2))
  expect earth.b > 150 and earth.b > earth.r
  expect is_dark(patch(tab, -20.0, 30.0))
  expect 40 < rock.r <= rock.b < 190
  for x in [-32.0, 32.0] {
    (front, back) = (patch(tab, x, 7.0), patch(tab, x, 14.7))
    expect front.r > 120 and front.r > front.b + 40
    expect back.b > 110 and back.b > back.r + 30
  }
}

test "swept fans rise into the sky on both sides, and come down again" {
  set_time_limit(5m)
  tab = open_stadium()
  sweep(tab, -46.0, -36.0, 1)
  wait(2s)
  look(tab)
  expect patch(tab, -38.0, 35.0).b > 110 and patch(tab, 38.0, 35.0).b > 110
  expect is_bare(patch(tab, -41.0, 15.0))
  expect patch(tab, -32.0, 7.0).r > 120
  wait(3.5s)
  look(tab)
  expect is_dark(patch(tab, -38.0, 35.0)) and patch(tab, -41.0, 15.0).r > 110
}

test "the baton throws a beam, and the pace light sets off from the rim at a ripple's speed" {
  set_time_limit(5m)
  tab = open_stadium()
  look(tab)
  expect color(tab, -45.5, 8.6).r > 200
  point(tab, -46.4)
  tab.pointer_down()
  tab.pointer_up()
  wait(1.9s)
  point(tab, 4.0)
  tab.pointer_down()
  look(tab)
  expect is_dark(color(tab, -45.5, 8.6)) and color(tab, -21.5, -1.9).r > 200
  expect color(tab, 4.0, 2.0).r > 200

  // The baton stands in front of that beam, but not of the one across the crater.
  expect color(tab, -4.0, 2.0).r > 150
}

test "a landing sends a shining ripple down the floor to the middle" {
  set_time_limit(5m)
  tab = open_stadium()
  sweep(tab, -46.0, -44.0, 1)
  wait(5.4s)
  look(tab)
  expect patch(tab, -32.0, 5.7).b > 170 and patch(tab, -12.0, 0.2).b < 140
  wait(1.6s)
  look(tab)
  expect patch(tab, -32.0, 5.7).b < 140 and patch(tab, -12.0, 0.2).b > 170
}

test "she leaves her mat, and at the top a green ring calls for the press that arches her" {
  set_time_limit(5m)
  tab = open_stadium()
  look(tab)
  expect is_white(color(tab, 0.0, 2.5))

  // This sweep is hasty, so that she only just reaches the bar, and is seen from close by.
  sweep(tab, -46.4, -5.6, 20)
  wait(9s)
  await_green(tab, within: 3s)
  wait(200ms)
  look(tab)

  // The camera has closed in, so these are only places in the window.
  ring = color(tab, -7.2, 22.5)
  expect ring.g > 220 and ring.r < 170
  expect color(tab, 0.0, 23.2).r > 150 and color(tab, -3.75, 21.6).r < 70
  tab.pointer_down()
  tab.pointer_up()
  wait(200ms)
  look(tab)
  expect is_dark(color(tab, -7.2, 22.5)) and color(tab, -3.75, 21.6).r > 150
}

test "a tall window shows the bar at its height, with the rival beside it" {
  set_time_limit(5m)
  tab = open_stadium()

  // Now a meter is 5 pixels, and the mat is at (264, 467).
  tab.resize(528, 600)
  look(tab)
  (bar, rival) =
    (tab.color_at(css("canvas"), 264.0, 92.0), tab.color_at(css("canvas"), 230.0, 79.0))
  expect bar.r > 180 and bar.g < 150
  expect rival.r > 130 and rival.b < 110
  expect is_dark(tab.color_at(css("canvas"), 264.0, 116.0))
}

test "without an arch she knocks the bar off, and lands in a cloud of dust" {
  set_time_limit(5m)
  tab = open_stadium()
  conduct(tab)
  wait(15.2s)
  look(tab)
  expect tab.is_visible("A glorious miss!")

  // Above her, the bar is spinning end over end in a ball of sparks.
  (bar, sparks) = (color(tab, -1.1, 31.5), patch(tab, 1.5, 40.7))
  expect bar.r > 150 and bar.g < 120
  expect sparks.r > 170 and sparks.r > sparks.b
  wait(2.6s)
  look(tab)

  // These are places in the window of the close-up, inside the cloud and above it.
  expect specks(tab, 2.0, 15.0) >= 5
  expect specks(tab, 2.0, 45.0) <= 1
}

test "the page opens on a wave in mid-air, which outlasts the loss of the GPU" {
  set_time_limit(5m)
  tab = open_page()
  wait(200ms)
  look(tab)
  expect patch(tab, -35.0, 29.0).r > 150
  tab.lose_gpu(missing_for: 1s)
  wait(2.2s)
  look(tab)
  expect patch(tab, -35.0, 29.0).r > 150
}

test "a browser with no GPU is told so" {
  expect open_tab("/").is_visible("This page needs WebGPU.")
}
