import test_tabs { css, open_tab }
import ../testing/player { melt, pair_all }
import ../testing/words { answer, knife_settings, supply }

with test_tabs

test "a round can be played by its shortcuts" {
  tab = open_tab("/")
  for key in ["j", "j", "s", "k", "s", "b", "4", "e", "1", "f"] { tab.press(key) }
  expect knife_settings(tab)[0] == "45%" and supply(tab) == "4 slices left"
  expect answer(tab) == "-4--1" and tab.attribute("Solid", "aria-pressed") == "true"
}

test "the shortcuts do nothing behind the help" {
  tab = open_tab("/")
  tab.click("How to play")
  tab.press("s")
  tab.click("Got it")
  expect supply(tab) == "6 slices left"
}

test "the shortcuts can't mend an answer after the melt" {
  tab = open_tab("/")
  pair_all(tab, [1, 5, 2, 3, 4])
  melt(tab)
  for key in ["a", "5", "b", "1", "s"] { tab.press(key) }
  expect tab.is_visible("You traced 3 of 5 worms with 0 slices.")
}

test "a number that's held down doesn't take its exit back" {
  tab = open_tab("/")
  tab.press("b")
  tab.key_down("4")
  tab.key_repeat("4")
  tab.key_up("4")
  expect answer(tab) == "-4---"
}

test "a held key counts once, unless it slides the knife" {
  set_time_limit(2m)
  (held, pressed) = (open_tab("/"), open_tab("/", browser: "other"))
  for key in "s j k f a 1 b 2 c 3 d 4 e 5".words() {
    held.key_down(key)
    held.key_repeat(key)
    held.key_up(key)
    pressed.press(key)
    if key == "j" or key == "k" { pressed.press(key) }
    expect held.screen() == pressed.screen()
  }
}
