import test_tabs { BrowserTab, css, open_tab, wait }
import ../draw/camera { Camera }
import ../draw/colors
import ../rules/plane { ring }
import ../rules/space { place_of, vector }
import ../testing/pixels { color_on_stage, is_cheese, is_like, stage, stage_lens }
import ../testing/player { click_stage, cut_at, drag, melt, open_on_laptop, pair_all }
import ../testing/rounds { crossings, first_cheese, five_levels }
import ../testing/words { knife_settings }

with test_tabs

fn hint_in(tab: BrowserTab) -> Text { tab.texts(css(".hint")).join("") }

test "the hint says what to do next" {
  set_time_limit(2m)
  tab = open_on_laptop("/?cheese=mild-7")
  expect hint_in(tab) == "Drag the cheese to look round it, then cut a slice."
  cut_at(tab, 50)
  expect hint_in(tab) == "Tap a lettered pin to follow its worm."
  tab.click("Cleo")
  expect hint_in(tab) == "Tap the openings that you think are Cleo's, then a numbered exit."
  tab.visit("/?cheese=pungent-9999&{five_levels}")
  tab.click("Tap to pick")
  expect hint_in(tab) == "Tap a pin or an oval, then push the wire."
  pair_all(tab, [1, 2, 3, 4, 5])
  melt(tab)
  expect hint_in(tab) == "Tap a pin to pick out one worm."
}

test "an arrow key turns the cheese by 15 degrees" {
  tab = open_on_laptop("/?cheese=mild-1")
  tab.press_in(stage, "right")
  tab.click("Facing me")
  expect knife_settings(tab) == ["50%", "24°", "47°"]
  tab.press_in(stage, "up")
  tab.click("Facing me")
  expect knife_settings(tab) == ["50%", "39°", "47°"]
}

test "the page opens on a solid cheese, which can be seen through" {
  tab = open_tab("/")
  expect is_cheese(color_on_stage(tab, vector(0.0, 400.0, 0.0)))
  tab.click("Frame")
  wait(1s)
  expect not is_cheese(color_on_stage(tab, vector(0.0, 400.0, 0.0)))
}

test "a slice hangs where it was cut, open where the tunnels are, and turns with the frame" {
  tab = open_tab("/")
  cut_at(tab, 45)
  drag(tab, vec2(100.0, 50.0), vec2(80.0, 90.0))
  above = Camera { turn: 0.0, tilt: 60.0 }
  expect crossings(-100).size >= 3
  for place in crossings(-100) {
    expect is_like(color_on_stage(tab, place, camera: above), colors.hollow)
  }

  expect is_cheese(color_on_stage(tab, vector(950.0, -100.0, 950.0), camera: above))
}

test "the grip slides the knife, and stops inside the cheese" {
  tab = open_tab("/")
  seen_by = stage_lens(tab)
  quarter_up = seen_by.project(vector(0.0, 490.0, 0.0)) - seen_by.middle
  drag(tab, knife.grip(Cut {}, seen_by), quarter_up)
  expect knife_settings(tab) == ["75%", "90°", "0°"]
  drag(tab, knife.grip(Cut { position: 75 }, seen_by), vec2(0.0, 400.0))
  expect knife_settings(tab) == ["5%", "90°", "0°"]
}

test "a touch that's interrupted lets go of the grip" {
  tab = open_tab("/")
  grip = knife.grip(Cut {}, stage_lens(tab))
  tab.finger_down(stage, grip.x, grip.y)
  tab.cancel_touch()
  drag(tab, grip, vec2(0.0, 300.0))
  expect knife_settings(tab) == ["5%", "90°", "0°"]
}

test "clicking an opening in the frame puts its slice on the plate" {
  tab = open_tab("/")
  cut_at(tab, 45)
  cut_at(tab, 5)
  expect tab.has_text(css(".reading"), "Solid cheese.")
  click_stage(tab, crossings(-100)[0])
  expect tab.attribute("Slice 1", "aria-selected") == "true"
}

test "a thread joins a worm's entrance to the exit that it's given" {
  tab = open_tab("/")
  tab.click("Frame")
  wait(1s)
  (from, to) = (first_cheese.tunnel(:bea).entrance, first_cheese.exit_hole(5))
  halfway = place_of(from.middle()).mix(place_of(to.middle()), 0.5)
  expect not is_like(color_on_stage(tab, halfway), colors.of_worm(:bea))
  tab.click("Bea")
  tab.click("Bea to exit 5")
  expect is_like(color_on_stage(tab, halfway), colors.of_worm(:bea))
}

test "pointing at an oval draws a needle along its tunnel" {
  tab = open_tab("/")
  tab.click("Front")
  cut_at(tab, 5)

  // Just inside the back, the tunnel to exit 4 runs straight toward the front.
  along = place_of(first_cheese.exit_hole(4).point_at(250))
  around = ring(along, vector(0.0, 0.0, 1.0), 10.0, corners: 8) + [along]
  expect not around.any(place => is_like(color_on_stage(tab, place), colors.cream))
  tab.focus("Opening 2")
  expect around.any(place => is_like(color_on_stage(tab, place), colors.cream))
}
