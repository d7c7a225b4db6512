import test_tabs { BrowserTab, css }
import ../testing/pixels { stage }
import ../testing/player { cut_at, melt, open_on_laptop, pair_all }
import ../testing/rounds { five_levels }
import ../testing/words { knife_settings }

with test_tabs

fn hint_in(tab: BrowserTab) -> Text { tab.texts(css(".hint")).join("") }

test "the hint says what to do next" {
  set_time_limit(2m)
  tab = open_on_laptop("/?cheese=mild-7")
  expect hint_in(tab) == "Drag the cheese to look round it, then cut a slice."
  cut_at(tab, 50)
  expect hint_in(tab) == "Tap a lettered pin to follow its worm."
  tab.click("Cleo")
  expect hint_in(tab) == "Tap the openings that you think are Cleo's, then a numbered exit."
  tab.visit("/?cheese=pungent-9999&{five_levels}")
  tab.click("Tap to pick")
  expect hint_in(tab) == "Tap a pin or an oval, then push the wire."
  pair_all(tab, [1, 2, 3, 4, 5])
  melt(tab)
  expect hint_in(tab) == "Tap a pin to pick out one worm."
}

test "an arrow key turns the cheese by 15 degrees" {
  tab = open_on_laptop("/?cheese=mild-1")
  tab.press_in(stage, "right")
  tab.click("Facing me")
  expect knife_settings(tab) == ["50%", "24°", "47°"]
  tab.press_in(stage, "up")
  tab.click("Facing me")
  expect knife_settings(tab) == ["50%", "39°", "47°"]
}
