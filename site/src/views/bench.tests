import test_tabs { css, open_tab }
import ../testing/player { cut_at }
import ../testing/words { knife_settings, supply }

with test_tabs

test "the slices are counted down, and one place can't be cut twice" {
  set_time_limit(2m)
  tab = open_tab("/")
  expect supply(tab) == "6 slices left"
  tab.double_click("Cut a slice")
  expect supply(tab) == "5 slices left"
  expect tab.is_disabled("Turn")
  tab.type("Tilt", "-90")
  expect tab.is_disabled("Move the knife")
  for position in [10, 20, 30, 40] { cut_at(tab, position) }
  expect supply(tab) == "1 slice left" and tab.count(css(".wedge.used")) == 5
  cut_at(tab, 95)
  expect tab.is_visible("No slices left, 0 wires used") and not tab.is_visible("Cut a slice")
}

test "the buttons aim the knife, and leave it as far through the cheese" {
  tab = open_tab("/")
  tab.type("Slide", "30")
  tab.click("Side")
  expect knife_settings(tab) == ["30%", "0°", "90°"]
  tab.click("Facing me")
  expect knife_settings(tab) == ["30%", "24°", "32°"]
}
