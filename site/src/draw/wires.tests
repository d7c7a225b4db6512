import test_tabs { BrowserTab, TestColor, wait }
import ../rules/samples { oval }
import ../rules/space { vector }
import ../testing/pixels { color_on_plate, color_on_stage, is_like }
import ../testing/player { click_stage, mark, melt, pair_all, push_wire }
import ../testing/rounds { open_sliced_mild_7, sliced_mild_7 }
import ./camera { Camera }

with test_tabs

fn is_wire_on_stage(tab: BrowserTab, places: [Vector], camera: Camera = Camera {}) -> Bool {
  places.count(place => is_like(color_on_stage(tab, place, camera: camera), colors.wire)) >= 3
}

fn is_wire_on_plate(tab: BrowserTab, places: [Vector]) -> Bool {
  places.count(place => is_like(color_on_plate(tab, place), colors.wire)) >= 3
}

fn between(from: Opening, to: Opening) -> List<Vector> {
  round = sliced_mild_7()
  List.filled_by(12, i => middle(round, from).mix(middle(round, to), 0.2 + 0.05 * F64(i)))
}

fn around(opening: Opening) -> List<Vector> {
  places = edge(sliced_mild_7(), opening)
  List.filled_by(12, i => places[i * places.size / 12])
}

test "the frame joins an opening straight to each find, before the melt and after" {
  set_time_limit(2m)
  tab = open_sliced_mild_7()
  lines = [between(oval(2, 4), :hole(:entrance(:alfie))), between(oval(2, 4), oval(2, 3))]
  expect not lines.any(line => is_wire_on_stage(tab, line))
  push_wire(tab, "slice 2 opening 4")
  expect lines.all(line => is_wire_on_stage(tab, line))
  pair_all(tab, [1, 5, 3, 2, 4])
  melt(tab)
  tab.click("From slice 2 opening 4: hole A, slice 2 opening 3.")
  expect lines.all(line => is_wire_on_stage(tab, line, camera: Camera { turn: 82.0 }))
}

test "the flat slice and the frame ring the openings of the chosen entry, and no others" {
  set_time_limit(2m)
  tab = open_sliced_mild_7()
  for from in ["exit 5", "slice 3 opening 4"] { push_wire(tab, from) }
  expect is_wire_on_plate(tab, around(oval(3, 4))) and not is_wire_on_plate(tab, around(oval(3, 1)))
  expect not is_wire_on_stage(tab, around(oval(1, 2)))
  tab.click("Solid")
  tab.click("From exit 5: slice 1 opening 2.")
  wait(1s)
  expect is_wire_on_plate(tab, around(oval(1, 2))) and not is_wire_on_plate(tab, around(oval(1, 1)))
  expect is_wire_on_stage(tab, around(oval(1, 2))) and not is_wire_on_stage(tab, around(oval(1, 1)))
}

// The color at each slice's front left corner, which sticks out past the others.
fn corners(tab: BrowserTab) -> List<TestColor> {
  sliced_mild_7().slices.map(slice => color_on_stage(tab, vector(-990.0, slice.edge[0].y, 990.0)))
}

test "Nearby only leaves a slice, its neighbors and the chosen wire's openings" {
  set_time_limit(2m)
  tab = open_sliced_mild_7()
  for from in ["slice 2 opening 4", "exit 5"] { push_wire(tab, from) }
  tab.click("Slice 4")
  all = corners(tab)
  tab.click("Nearby only")
  expect corners(tab).map(seen => seen.r > 130) == [false, false, true, true, true, false]
  expect is_wire_on_stage(tab, around(oval(1, 2)))

  // Of the first slice, only the wire's opening is there to be tapped.
  click_stage(tab, middle(sliced_mild_7(), oval(1, 1)))
  expect tab.attribute("Slice 4", "aria-selected") == "true"
  click_stage(tab, middle(sliced_mild_7(), oval(1, 2)))
  expect tab.attribute("Slice 1", "aria-selected") == "true"
  tab.click("Slice 4")
  tab.click("Nearby only")
  expect corners(tab) == all and all.all(seen => seen.r > 130)
}

test "a wire's opening keeps its mark's color when its slice is left out" {
  set_time_limit(2m)
  tab = open_sliced_mild_7()
  push_wire(tab, "slice 2 opening 4")
  mark(tab, "Cleo", 3)
  for control in ["Cleo", "Slice 6", "Nearby only", "Face it"] { tab.click(control) }
  wait(1s)
  inside = around(oval(2, 3)).map(place => place.mix(middle(sliced_mild_7(), oval(2, 3)), 0.5))
  seen = inside.map(place => color_on_stage(tab, place, camera: Camera { turn: 0.0, tilt: 90.0 }))
  expect seen.count(color => is_like(color, colors.of_worm(:cleo))) >= 6
}
