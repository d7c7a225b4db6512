import test_tabs { css, open_tab, wait }
import vectors { vec2 }
import ../draw/camera { Camera }
import ../draw/colors
import ../testing/pixels { is_like, pin_color, pin_head, stage_lens }
import ../testing/player { click_stage, drag }
import ../testing/rounds { first_cheese }
import ../testing/words { answer }

with test_tabs

test "an exit can be given, moved to another worm and taken back" {
  tab = open_tab("/")
  expect answer(tab) == "-----"
  for choice in ["Alfie to exit 2", "Bea to exit 5", "Cleo to exit 1", "Bea to exit 4"] {
    tab.click(choice)
  }

  expect answer(tab) == "241--" and tab.texts(css(".tally")) == ["3 of 5 paired"]
  tab.click("Ezra to exit 2")
  tab.click("Cleo to exit 1")
  expect answer(tab) == "-4--2" and tab.texts(css(".tally")) == ["2 of 5 paired"]
}

test "holes are paired by their pins, and the exit takes the worm's color" {
  tab = open_tab("/")
  exit = first_cheese.exit_hole(3)
  click_stage(tab, pin_head(exit))
  expect tab.is_visible("Choose a lettered entrance first, and then its exit.")
  expect is_like(pin_color(tab, exit), colors.cream)
  click_stage(tab, pin_head(first_cheese.tunnel(:alfie).entrance))
  click_stage(tab, pin_head(exit))
  expect answer(tab) == "3----"
  expect is_like(pin_color(tab, exit), colors.of_worm(:alfie))
}

test "a pin on the far side can only be tapped through the frame" {
  tab = open_tab("/")
  far_pin = pin_head(first_cheese.tunnel(:dot).entrance)
  click_stage(tab, far_pin)
  expect tab.attribute("Dot", "aria-pressed") == "false"
  tab.click("Frame")
  wait(1s)
  click_stage(tab, far_pin)
  expect tab.attribute("Dot", "aria-pressed") == "true"
}

test "a pin that sticks out past the side of a solid cheese can be tapped" {
  tab = open_tab("/")
  drag(tab, vec2(100.0, 200.0), vec2(80.0, 0.0))
  from_the_front = stage_lens(tab, camera: Camera { turn: 0.0 })
  drag(tab, from_the_front.project(pin_head(first_cheese.tunnel(:dot).entrance)), vec2(0.0, 0.0))
  expect tab.attribute("Dot", "aria-pressed") == "true"
}

test "a drag that starts on a pin pairs nothing" {
  tab = open_tab("/")
  tab.click("Alfie")
  drag(tab, stage_lens(tab).project(pin_head(first_cheese.exit_hole(3))), vec2(12.0, 0.0))
  expect answer(tab) == "-----"
}

test "each worm's row says which face it went in by" {
  expect open_tab("/").texts(css(".name small")) == ["right", "top", "left", "left", "top"]
}
