import test_tabs { css, open_tab, wait }
import vectors { vec2 }
import ./draw/camera { Camera }
import ./draw/colors
import ./draw/knife
import ./player {
  color_on_stage, cut_at, drag, is_cheese, is_like, knife_settings, stage, stage_lens,
}
import ./rules/cheese { Worm }
import ./rules/cut { Cut }
import ./rules/dairy
import ./rules/label { Label }
import ./rules/space { Vector, place_of, vector }

with test_tabs

const first_cheese = dairy.make(Label { ripeness: :mild, number: 1 })

// Where the tunnels pass through a height. This goes by the bites, and not by a Slice.
fn crossings(height: Int) -> List<Vector> {
  bites = Worm.all.flat_map(worm => first_cheese.tunnel(worm).bites)
  bites.filter(bite => (bite.y - height).abs() <= 12 and bite.depth() > 200).map(place_of)
}

test "the page opens on a solid cheese, which can be seen through" {
  tab = open_tab("/")
  expect is_cheese(color_on_stage(tab, vector(0.0, 400.0, 0.0)))
  tab.click("Frame")
  wait(1s)
  expect not is_cheese(color_on_stage(tab, vector(0.0, 400.0, 0.0)))
}

test "a slice hangs where it was cut, open where the tunnels are, and turns with the frame" {
  tab = open_tab("/")
  cut_at(tab, 45)
  drag(tab, vec2(100.0, 50.0), vec2(80.0, 90.0))
  above = Camera { turn: 0.0, tilt: 60.0 }
  expect crossings(-100).size >= 3
  for place in crossings(-100) {
    expect is_like(color_on_stage(tab, place, camera: above), colors.hollow)
  }

  expect is_cheese(color_on_stage(tab, vector(950.0, -100.0, 950.0), camera: above))
}

test "the slices are counted down, and one place can't be cut twice" {
  tab = open_tab("/")
  expect tab.texts(css(".supply")) == ["6 slices left"]
  tab.double_click("Cut a slice")
  expect tab.texts(css(".supply")) == ["5 slices left"]
  tab.type("Turn", "45")
  expect tab.is_disabled("Move the knife")
  for position in [10, 20, 30, 40] { cut_at(tab, position) }
  expect tab.texts(css(".supply")) == ["1 slice left"]
  cut_at(tab, 95)
  expect tab.is_disabled("No slices left") and tab.count(css(".wedge.used")) == 6
}

test "the buttons aim the knife, and leave it as far through the cheese" {
  tab = open_tab("/")
  tab.type("Slide", "30")
  tab.click("Side")
  expect knife_settings(tab) == ["30%", "0°", "90°"]
  tab.click("Facing me")
  expect knife_settings(tab) == ["30%", "24°", "32°"]
}

test "the grip slides the knife, and stops inside the cheese" {
  tab = open_tab("/")
  lens = stage_lens(tab)
  quarter_up = lens.project(vector(0.0, 490.0, 0.0)) - lens.middle
  drag(tab, knife.grip(Cut {}, lens), quarter_up)
  expect knife_settings(tab) == ["75%", "90°", "0°"]
  drag(tab, knife.grip(Cut { position: 75 }, lens), vec2(0.0, 400.0))
  expect knife_settings(tab) == ["5%", "90°", "0°"]
}

test "a touch that's interrupted lets go of the grip" {
  tab = open_tab("/")
  grip = knife.grip(Cut {}, stage_lens(tab))
  tab.finger_down(stage, grip.x, grip.y)
  tab.cancel_touch()
  drag(tab, grip, vec2(0.0, 300.0))
  expect knife_settings(tab) == ["5%", "90°", "0°"]
}
