import test_tabs { BrowserTab, css, open_tab }
import ../state/copying { Copier, Refusing }
import ../testing/player { cut_at, mark, melt, pair_all, push_wire }
import ../testing/rounds { open_sliced_mild_7, three_slices }
import ../testing/words { openings, supply, wires }

with test_tabs

// Shares the slices, and gives the link without its site.
fn share(tab: BrowserTab) -> Text {
  tab.click("Share slices")
  copied = tab.copied() else ""
  expect copied.starts_with("http")
  "/" + copied.split('/').list()[3..].join("/")
}

test "slices can be shared from the first cut on, which leaves the address alone" {
  set_time_limit(2m)
  tab = open_tab("/?cheese=mild-7")
  expect not tab.is_visible("Share slices")
  cut_at(tab, 80)
  expect share(tab) == "/?cheese=mild-7&slices=80.90.0"
  expect tab.is_visible("Copied a link to these slices.")
  for position in [68, 56] { cut_at(tab, position) }
  tab.click("Slice 2")
  mark(tab, "Alfie", 3)
  tab.click("Alfie to exit 1")
  expect tab.is_visible("Opening 3, marked as Alfie's")
  expect share(tab) == "/?cheese=mild-7&slices=80.90.0_68.90.0_56.90.0"
  expect tab.address() == "/?cheese=mild-7"
}

test "a link tells of no pair, wire or result, before the melt or after" {
  set_time_limit(2m)
  tab = open_sliced_mild_7()
  plain = share(tab)
  push_wire(tab, "exit 5")
  pair_all(tab, [1, 5, 3, 2, 4])
  expect share(tab) == plain
  melt(tab)
  expect share(tab) == plain
}

test "a link leaves out whatever else is in the address" {
  tab = open_tab("/?from=mail&cheese=mild-7#top")
  cut_at(tab, 5)
  expect share(tab) == "/?cheese=mild-7&slices=5.90.0"
}

test "the page says when the browser wouldn't copy the link" with Copier = Refusing {} {
  tab = open_tab("/")
  cut_at(tab, 50)
  tab.click("Share slices")
  expect tab.is_visible("This browser wouldn't copy the link.") and tab.copied() is none
}

test "How to play mentions sharing" {
  tab = open_tab("/")
  tab.click("How to play")
  expect tab.has_text(css("dialog"), "Share slices copies a link")
}

test "a link with every slice leads on to wires and the melt, and can be shared again" {
  set_time_limit(2m)
  address = "/?cheese=mature-42&slices=50.90.0_50.0.0_50.0.90_70.90.0_30.90.0"
  tab = open_tab(address)
  expect openings(tab) == [5, 4, 4, 5, 4]
  push_wire(tab, "slice 2 opening 4")
  expect wires(tab)
    == ["From slice 2 opening 4: slice 1 opening 5, slice 4 opening 4, slice 5 opening 4."]
  pair_all(tab, [1, 4, 3, 2, 5])
  melt(tab)
  expect tab.is_visible("You traced 5 of 5 worms with 5 slices and 1 wire.")
  expect share(tab) == address
  tab.click("Challenge a friend")
  expect (tab.copied() else "").ends_with("/?cheese=mature-42")
}

test "slanted slices reach a friend" {
  set_time_limit(2m)
  tab = open_tab("/?cheese=pungent-3")
  for (slide, tilt, turn) in [(40, -45, 30), (95, 0, -90)] {
    tab.type("Tilt", "{tilt}")
    tab.type("Turn", "{turn}")
    cut_at(tab, slide)
  }

  address = share(tab)
  expect address == "/?cheese=pungent-3&slices=40.-45.30_95.0.-90"
  friend = open_tab(address, browser: "friend")
  expect openings(friend) == [6, 2] and supply(friend) == "3 slices left"
}

test "a link leaves another cheese's round to go back to" {
  set_time_limit(2m)
  tab = open_tab("/")
  cut_at(tab, 50)
  tab.visit(three_slices)
  expect tab.is_visible("Mild No. 7") and openings(tab) == [2, 4, 4]
  tab.click("New cheese")
  tab.click("Mild No. 1")
  expect share(tab) == "/?cheese=mild-1&slices=50.90.0"
  tab.back()
  expect tab.address() == "/?cheese=mild-7" and supply(tab) == "3 slices left"
}
