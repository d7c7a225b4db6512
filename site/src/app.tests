// Tests of the page as a whole. Each part's own are beside it, and the helpers are in testing/.
import test_tabs { css, open_tab }
import ./testing/pixels { stage }
import ./testing/player { cut_at, mark, melt, open_on_laptop, pair_all, push_wire }
import ./testing/words { wires }

with test_tabs

test "the round in README.md plays as it's written there" {
  set_time_limit(2m)
  tab = open_on_laptop("/?cheese=mild-7")
  for position in [80, 68, 56] { cut_at(tab, position) }
  expect tab.attribute("Slice 3", "aria-selected") == "true"
  expect tab.has_text(css(".reading"), "4 openings.")
  mark(tab, "Alfie", 4)
  expect tab.is_visible("Opening 4, marked as Alfie's")
  for position in [44, 32, 20] { cut_at(tab, position) }
  for from in ["slice 2 opening 4", "slice 3 opening 4"] { push_wire(tab, from) }
  expect wires(tab) == [
    "From slice 2 opening 4: hole A, slice 2 opening 3.",
    "From slice 3 opening 4: exit 1, slice 2 opening 3.",
  ]

  pair_all(tab, [1, 5, 3, 2, 4])
  melt(tab)
  expect tab.is_visible("You traced 5 of 5 worms with 6 slices and 2 wires.")
}

test "a whole round fits a phone" {
  tab = open_tab("/")
  tab.resize(340, 700, pixel_ratio: 2.0)
  tab.set_frame_rate(4)
  for position in 20..=70 by 10 { cut_at(tab, position) }
  expect not tab.overflows_horizontally(css("html, .panel"))
  pair_all(tab, [1, 2, 3, 4, 5])
  melt(tab)
  expect not tab.overflows_horizontally(css("html, .panel"))
}

test "a phone shows the cheese melting" {
  tab = open_tab("/")
  tab.resize(390, 750)
  pair_all(tab, [1, 2, 3, 4, 5])
  tab.click("Melt the cheese")
  expect tab.bounding_box(stage).y.round() >= 0.0
}

test "whatever moves the cheese leaves all of it on the screen" {
  set_time_limit(2m)
  (width, height) = each((340, 600), (750, 340), (820, 1100), (1000, 500))
  tab = open_tab("/")
  tab.resize(width, height)
  tab.set_frame_rate(4)
  cut_at(tab, 50)
  pair_all(tab, [1, 2, 3, 4, 5])
  for control in ["Face it", "Melt the cheese"] {
    tab.hover("Melt the cheese")
    tab.click(control)
    box = tab.bounding_box(stage)
    expect box.y.round() >= 0.0 and (box.y + box.height).round() <= F64(height)
  }
}

test "random play breaks nothing" {
  set_time_limit(2m)
  tab = open_tab("/")
  tab.set_frame_rate(4)
  cut_at(tab, 40)
  if each(false, true) { pair_all(tab, [1, 2, 3, 4, 5]) }
  tab.run_random_steps(60)
}

test "a laptop shows every control without scrolling" {
  tab = open_tab("/")
  tab.resize(each(1000, 1280, 1366), 640)
  cut_at(tab, 50)
  expect tab.bounding_boxes(css(".panel")).all(box => box.y >= 0.0 and box.y + box.height <= 640.0)
}
