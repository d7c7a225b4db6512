// Tests of the page as a whole. Each part's own are beside it, and the helpers are in testing/.
import test_tabs { css, open_tab }
import ./testing/pixels { stage }
import ./testing/player { cut_at, melt, pair_all }

with test_tabs

test "a whole round fits a phone" {
  tab = open_tab("/")
  tab.resize(340, 700, pixel_ratio: 2.0)
  tab.set_frame_rate(4)
  for position in 20..=70 by 10 { cut_at(tab, position) }
  expect not tab.overflows_horizontally(css("html, .panel"))
  pair_all(tab, [1, 2, 3, 4, 5])
  melt(tab)
  expect not tab.overflows_horizontally(css("html, .panel"))
}

test "a phone shows the cheese melting" {
  tab = open_tab("/")
  tab.resize(390, 750)
  pair_all(tab, [1, 2, 3, 4, 5])
  tab.click("Melt the cheese")
  expect tab.bounding_box(stage).y.round() >= 0.0
}

test "whatever moves the cheese leaves all of it on the screen" {
  set_time_limit(2m)
  (width, height) = each((340, 600), (750, 340), (820, 1100), (1000, 500))
  tab = open_tab("/")
  tab.resize(width, height)
  tab.set_frame_rate(4)
  cut_at(tab, 50)
  pair_all(tab, [1, 2, 3, 4, 5])
  for control in ["Face it", "Melt the cheese"] {
    tab.hover("Melt the cheese")
    tab.click(control)
    box = tab.bounding_box(stage)
    expect box.y.round() >= 0.0 and (box.y + box.height).round() <= F64(height)
  }
}

test "random play breaks nothing" {
  set_time_limit(2m)
  tab = open_tab("/")
  tab.set_frame_rate(4)
  cut_at(tab, 40)
  if each(false, true) { pair_all(tab, [1, 2, 3, 4, 5]) }
  tab.run_random_steps(60)
}

test "a laptop shows every control without scrolling" {
  tab = open_tab("/")
  tab.resize(each(1000, 1280, 1366), 640)
  cut_at(tab, 50)
  expect tab.bounding_boxes(css(".panel")).all(box => box.y >= 0.0 and box.y + box.height <= 640.0)
}
