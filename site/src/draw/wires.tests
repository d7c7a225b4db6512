import test_tabs { BrowserTab, wait }
import ../player { color_on_plate, color_on_stage, is_like, open_the_round, push_wire, the_round }
import ../rules/samples { oval }
import ./camera { Camera }

with test_tabs

fn is_wire_on_stage(tab: BrowserTab, places: [Vector], camera: Camera = Camera {}) -> Bool {
  places.count(place => is_like(color_on_stage(tab, place, camera: camera), colors.wire)) >= 3
}

fn is_wire_on_plate(tab: BrowserTab, places: [Vector]) -> Bool {
  places.count(place => is_like(color_on_plate(tab, place), colors.wire)) >= 3
}

fn between(from: Opening, to: Opening) -> List<Vector> {
  round = the_round()
  List.filled_by(12, i => middle(round, from).mix(middle(round, to), 0.2 + 0.05 * F64(i)))
}

fn around(opening: Opening) -> List<Vector> {
  places = edge(the_round(), opening)
  List.filled_by(12, i => places[i * places.size / 12])
}

test "the frame joins an opening straight to each find, before the melt and after" {
  set_time_limit(2m)
  tab = open_the_round()
  lines = [between(oval(2, 4), :hole(:entrance(:alfie))), between(oval(2, 4), oval(2, 3))]
  expect not lines.any(line => is_wire_on_stage(tab, line))
  push_wire(tab, "slice 2 opening 4")
  expect lines.all(line => is_wire_on_stage(tab, line))
  player.pair_all(tab, [1, 5, 3, 2, 4])
  player.melt(tab)
  tab.click("From slice 2 opening 4: hole A, slice 2 opening 3.")
  expect lines.all(line => is_wire_on_stage(tab, line, camera: Camera { turn: 82.0 }))
}

test "the flat slice and the frame ring the openings of the chosen entry, and no others" {
  set_time_limit(2m)
  tab = open_the_round()
  for from in ["exit 5", "slice 3 opening 4"] { push_wire(tab, from) }
  expect is_wire_on_plate(tab, around(oval(3, 4))) and not is_wire_on_plate(tab, around(oval(3, 1)))
  expect not is_wire_on_stage(tab, around(oval(1, 2)))
  tab.click("Solid")
  tab.click("From exit 5: slice 1 opening 2.")
  wait(1s)
  expect is_wire_on_plate(tab, around(oval(1, 2))) and not is_wire_on_plate(tab, around(oval(1, 1)))
  expect is_wire_on_stage(tab, around(oval(1, 2))) and not is_wire_on_stage(tab, around(oval(1, 1)))
}
