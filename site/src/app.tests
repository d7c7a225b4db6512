import test_tabs { BrowserTab, css, open_tab, wait }
import vectors { vec2 }
import ./draw/camera { Camera }
import ./draw/colors
import ./draw/knife
import ./rules/cheese { Worm }
import ./rules/cut { Cut }
import ./rules/outline { Disc }
import ./rules/plane { ring }
import ./rules/space { Vector, distance, place_of, vector }
import ./testing/pixels { color_on_plate, color_on_stage, is_cheese, is_like, layout_in, plate, spot_on_plate, stage, stage_lens }
import ./testing/player { click_plate, click_stage, cut_at, drag, melt, pair_all }
import ./testing/rounds { crossings, first_cheese }
import ./testing/words { knife_settings, supply }

with test_tabs

test "the page opens on a solid cheese, which can be seen through" {
  tab = open_tab("/")
  expect is_cheese(color_on_stage(tab, vector(0.0, 400.0, 0.0)))
  tab.click("Frame")
  wait(1s)
  expect not is_cheese(color_on_stage(tab, vector(0.0, 400.0, 0.0)))
}

test "a slice hangs where it was cut, open where the tunnels are, and turns with the frame" {
  tab = open_tab("/")
  cut_at(tab, 45)
  drag(tab, vec2(100.0, 50.0), vec2(80.0, 90.0))
  above = Camera { turn: 0.0, tilt: 60.0 }
  expect crossings(-100).size >= 3
  for place in crossings(-100) {
    expect is_like(color_on_stage(tab, place, camera: above), colors.hollow)
  }

  expect is_cheese(color_on_stage(tab, vector(950.0, -100.0, 950.0), camera: above))
}

test "the slices are counted down, and one place can't be cut twice" {
  set_time_limit(2m)
  tab = open_tab("/")
  expect supply(tab) == "6 slices left"
  tab.double_click("Cut a slice")
  expect supply(tab) == "5 slices left"
  expect tab.is_disabled("Turn")
  tab.type("Tilt", "-90")
  expect tab.is_disabled("Move the knife")
  for position in [10, 20, 30, 40] { cut_at(tab, position) }
  expect supply(tab) == "1 slice left" and tab.count(css(".wedge.used")) == 5
  cut_at(tab, 95)
  expect tab.is_visible("No slices left, 0 wires used") and not tab.is_visible("Cut a slice")
}

test "the buttons aim the knife, and leave it as far through the cheese" {
  tab = open_tab("/")
  tab.type("Slide", "30")
  tab.click("Side")
  expect knife_settings(tab) == ["30%", "0°", "90°"]
  tab.click("Facing me")
  expect knife_settings(tab) == ["30%", "24°", "32°"]
}

test "the grip slides the knife, and stops inside the cheese" {
  tab = open_tab("/")
  lens = stage_lens(tab)
  quarter_up = lens.project(vector(0.0, 490.0, 0.0)) - lens.middle
  drag(tab, knife.grip(Cut {}, lens), quarter_up)
  expect knife_settings(tab) == ["75%", "90°", "0°"]
  drag(tab, knife.grip(Cut { position: 75 }, lens), vec2(0.0, 400.0))
  expect knife_settings(tab) == ["5%", "90°", "0°"]
}

test "a touch that's interrupted lets go of the grip" {
  tab = open_tab("/")
  grip = knife.grip(Cut {}, stage_lens(tab))
  tab.finger_down(stage, grip.x, grip.y)
  tab.cancel_touch()
  drag(tab, grip, vec2(0.0, 300.0))
  expect knife_settings(tab) == ["5%", "90°", "0°"]
}

fn is_under(discs: [Disc], tab: BrowserTab, place: Vector) -> Bool {
  spot = spot_on_plate(tab, place)
  discs.any(disc => (disc.middle - spot).length() < disc.radius + 1.0)
}

// Compares the plate, at a grid of places, with how far each of them is from the nearest bite. A
// number hides what's under it, so each crossing is also tried 75 away on either side.
fn expect_level_slice(tab: BrowserTab, height: Int) {
  bites = Worm.all.flat_map(worm => first_cheese.tunnel(worm).bites).map(place_of)
  numbers = layout_in(tab).signs.filter(sign => sign.symbol is :number(_)).map(sign => sign.disc)
  around =
    crossings(height).flat_map(place => [-75.0, 0.0, 75.0].map(x => place + vector(x, 0.0, 0.0)))
  showing = around.filter(place => not is_under(numbers, tab, place))
  expect showing.size >= crossings(height).size
  for place in showing { expect is_like(color_on_plate(tab, place), colors.hollow) }

  for x in -900..=900 by 200 {
    for z in -900..=900 by 200 {
      place = vector(F64(x), F64(height), F64(z))
      if is_under(numbers, tab, place) { continue }
      gap = bites.map(bite => distance(bite, place)).sorted()[0]
      if gap < 80.0 { expect is_like(color_on_plate(tab, place), colors.hollow) }
      if gap > 120.0 { expect is_cheese(color_on_plate(tab, place)) }
    }
  }
}

test "the plate shows the newest slice, and an earlier one is just as it was" {
  set_time_limit(2m)
  tab = open_tab("/")
  (position, height) = each((45, -100), (75, 500))
  tab.click("Front")
  cut_at(tab, 50)
  tab.click("Level")
  cut_at(tab, position)
  expect_level_slice(tab, height)
  tab.click("Side")
  cut_at(tab, 50)
  tab.click("Slice 2")
  expect_level_slice(tab, height)
}

test "clicking an opening in the frame puts its slice on the plate" {
  tab = open_tab("/")
  cut_at(tab, 45)
  cut_at(tab, 5)
  expect tab.has_text(css(".reading"), "Solid cheese.")
  click_stage(tab, crossings(-100)[0])
  expect tab.attribute("Slice 1", "aria-selected") == "true"
}

test "an opening is read by pointer or by keyboard" {
  tab = open_tab("/")

  // Just under the top, there are only the two tunnels that go straight up to it.
  cut_at(tab, 95)
  expect tab.has_text(css(".reading"), "2 openings.")
  spot = spot_on_plate(tab, place_of(first_cheese.tunnel(:ezra).entrance.middle()))
  tab.point_at(plate, spot.x, spot.y)
  expect tab.texts(css(".reading")) == ["Round: the tunnel goes almost straight through."]
  tab.hover("Level")
  expect tab.has_text(css(".reading"), "2 openings.")
  tab.focus("Opening 2")
  expect tab.has_text(css(".reading"), "Round:")
}

test "Face it turns the frame squarely to the slice" {
  tab = open_tab("/")
  tab.type("Tilt", "-20")
  tab.type("Turn", "70")
  cut_at(tab, 50)
  tab.click("Level")
  tab.click("Face it")
  wait(1s)
  tab.click("Facing me")
  expect knife_settings(tab) == ["50%", "-20°", "70°"]
}

test "Face it shows a level slice the same way up as the plate does" {
  tab = open_tab("/")
  tab.click("Side")
  tab.type("Tilt", "90")
  cut_at(tab, 45)
  tab.click("Face it")
  wait(1s)
  tab.click("Facing me")
  expect knife_settings(tab) == ["45%", "90°", "0°"]
}

test "an opening takes the color of the worm that's being followed, until it's tapped again" {
  tab = open_tab("/")
  cut_at(tab, 95)
  place = place_of(first_cheese.tunnel(:ezra).entrance.point_at(50)) + vector(65.0, 0.0, 0.0)
  click_plate(tab, place)
  expect is_like(color_on_plate(tab, place), colors.hollow)
  tab.click("Cleo")
  click_plate(tab, place)
  expect is_like(color_on_plate(tab, place), colors.of_worm(:cleo))
  tab.press_in("Opening 1, marked as Cleo's", "enter")
  expect is_like(color_on_plate(tab, place), colors.hollow)
}

test "a thread joins a worm's entrance to the exit that it's given" {
  tab = open_tab("/")
  tab.click("Frame")
  wait(1s)
  (from, to) = (first_cheese.tunnel(:bea).entrance, first_cheese.exit_hole(5))
  halfway = place_of(from.middle()).mix(place_of(to.middle()), 0.5)
  expect not is_like(color_on_stage(tab, halfway), colors.of_worm(:bea))
  tab.click("Bea")
  tab.click("Bea to exit 5")
  expect is_like(color_on_stage(tab, halfway), colors.of_worm(:bea))
}

test "the plate traces the openings of the next parallel slice" {
  tab = open_tab("/")
  cut_at(tab, 5)
  ezras_hole = place_of(first_cheese.tunnel(:ezra).entrance.middle())
  rim = ring(ezras_hole, vector(0.0, 1.0, 0.0), 100.0)
  expect rim.all(place => is_cheese(color_on_plate(tab, place)))
  cut_at(tab, 95)
  expect tab.texts(css(".legend")) == ["Slice 1, under it"]
  tab.click("Slice 1")
  expect tab.texts(css(".legend")) == ["Slice 2, over it"]

  // The line is dashed.
  expect rim.count(place => not is_cheese(color_on_plate(tab, place))) >= 10
}

test "a hole is pinned to the plate's edge only if the slice passes near it" {
  tab = open_tab("/")

  // Alfie goes in on the right, 90 above the middle. This is beside the letter on his pin.
  pin = place_of(first_cheese.tunnel(:alfie).entrance.middle()) + vector(100.0, 0.0, -20.0)
  cut_at(tab, 50)
  expect is_like(color_on_plate(tab, pin), colors.of_worm(:alfie))
  cut_at(tab, 40)
  expect not is_like(color_on_plate(tab, pin), colors.of_worm(:alfie))
}

test "a whole round fits a phone" {
  tab = open_tab("/")
  tab.resize(340, 700, pixel_ratio: 2.0)
  tab.set_frame_rate(4)
  for position in 20..=70 by 10 { cut_at(tab, position) }
  expect not tab.overflows_horizontally(css("html, .panel"))
  pair_all(tab, [1, 2, 3, 4, 5])
  melt(tab)
  expect not tab.overflows_horizontally(css("html, .panel"))
}

test "a phone shows the cheese melting" {
  tab = open_tab("/")
  tab.resize(390, 750)
  pair_all(tab, [1, 2, 3, 4, 5])
  tab.click("Melt the cheese")
  expect tab.bounding_box(stage).y.round() >= 0.0
}

test "whatever moves the cheese leaves all of it on the screen" {
  set_time_limit(2m)
  (width, height) = each((340, 600), (750, 340), (820, 1100), (1000, 500))
  tab = open_tab("/")
  tab.resize(width, height)
  tab.set_frame_rate(4)
  cut_at(tab, 50)
  pair_all(tab, [1, 2, 3, 4, 5])
  for control in ["Face it", "Melt the cheese"] {
    tab.hover("Melt the cheese")
    tab.click(control)
    box = tab.bounding_box(stage)
    expect box.y.round() >= 0.0 and (box.y + box.height).round() <= F64(height)
  }
}

test "random play breaks nothing" {
  set_time_limit(2m)
  tab = open_tab("/")
  tab.set_frame_rate(4)
  cut_at(tab, 40)
  if each(false, true) { pair_all(tab, [1, 2, 3, 4, 5]) }
  tab.run_random_steps(60)
}

test "a laptop shows every control without scrolling" {
  tab = open_tab("/")
  tab.resize(each(1000, 1280, 1366), 640)
  cut_at(tab, 50)
  expect tab.bounding_boxes(css(".panel")).all(box => box.y >= 0.0 and box.y + box.height <= 640.0)
}

test "pointing at an oval draws a needle along its tunnel" {
  tab = open_tab("/")
  tab.click("Front")
  cut_at(tab, 5)

  // Just inside the back, the tunnel to exit 4 runs straight toward the front.
  along = place_of(first_cheese.exit_hole(4).point_at(250))
  around = ring(along, vector(0.0, 0.0, 1.0), 10.0, corners: 8) + [along]
  expect not around.any(place => is_like(color_on_stage(tab, place), colors.cream))
  tab.focus("Opening 2")
  expect around.any(place => is_like(color_on_stage(tab, place), colors.cream))
}

test "a laptop's flat slice can be enlarged to 480 pixels, and tapped there" {
  set_time_limit(2m)
  tab = open_tab("/")
  (width, height) = each((1000, 640), (1280, 640), (1440, 790))
  tab.resize(width, height)
  cut_at(tab, 95)
  small = tab.bounding_box(plate).width
  tab.click("Enlarge")
  (left, right) = (vector(-980.0, 900.0, 0.0), vector(980.0, 900.0, 0.0))
  expect spot_on_plate(tab, right).x - spot_on_plate(tab, left).x >= 470.0
  expect is_cheese(color_on_plate(tab, left)) and is_cheese(color_on_plate(tab, right))
  expect not tab.overflows_horizontally(css("html, .panel"))
  tab.press("c")
  click_plate(tab, place_of(first_cheese.tunnel(:ezra).entrance.middle()))
  expect tab.is_visible("Opening 1, marked as Cleo's")
  tab.click("Enlarge")
  expect tab.bounding_box(plate).width == small
}
