import test_tabs { BrowserTab, css, open_tab }
import ../player { cut_at, melt, open_the_round, pair_all, push_wire }

with test_tabs

// Shares the slices, and gives the link without its site.
fn share(tab: BrowserTab) -> Text {
  tab.click("Share slices")
  copied = tab.copied() else ""
  expect copied.starts_with("http")
  "/" + copied.split('/').list()[3..].join("/")
}

test "slices can be shared from the first cut on, which leaves the address alone" {
  set_time_limit(2m)
  tab = open_tab("/?cheese=mild-7")
  expect not tab.is_visible("Share slices")
  cut_at(tab, 80)
  expect share(tab) == "/?cheese=mild-7&slices=80.90.0"
  expect tab.is_visible("Copied a link to these slices.")
  for position in [68, 56] { cut_at(tab, position) }
  tab.click("Slice 2")
  tab.click("Alfie")
  tab.press_in("Opening 3", "enter")
  tab.click("Alfie to exit 1")
  expect tab.is_visible("Opening 3, marked as Alfie's")
  expect share(tab) == "/?cheese=mild-7&slices=80.90.0_68.90.0_56.90.0"
  expect tab.address() == "/?cheese=mild-7"
}

test "a link tells of no pair, wire or result, before the melt or after" {
  set_time_limit(2m)
  tab = open_the_round()
  plain = share(tab)
  push_wire(tab, "exit 5")
  pair_all(tab, [1, 5, 3, 2, 4])
  expect share(tab) == plain
  melt(tab)
  expect share(tab) == plain
}

test "a link leaves out whatever else is in the address" {
  tab = open_tab("/?from=mail&cheese=mild-7#top")
  cut_at(tab, 5)
  expect share(tab) == "/?cheese=mild-7&slices=5.90.0"
}

type Refusing {}

Refusing is Copier {
  fn copy_text(self, _text: Str) -> Copier.copy_text { :refused }
}

test "the page says when the browser wouldn't copy the link" with Copier = Refusing {} {
  tab = open_tab("/")
  cut_at(tab, 50)
  tab.click("Share slices")
  expect tab.is_visible("This browser wouldn't copy the link.") and tab.copied() is none
}

test "How to play mentions sharing" {
  tab = open_tab("/")
  tab.click("How to play")
  expect tab.has_text(css("dialog"), "Share slices copies a link")
}
