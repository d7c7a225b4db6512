import test_tabs { BrowserTab, css, open_tab }
import ../state/copying { Copier, Refusing }
import ../testing/player { cut_at, mark, melt, pair_all, push_wire }
import ../testing/rounds { open_cut, open_sliced_mild_7 }
import ../testing/saves { saved_diary, storage_of }
import ../testing/words { answer, supply, wires }

with test_tabs

// Shares the slices, and gives the link without its site.
fn share(tab: BrowserTab) -> Text {
  tab.click("Share slices")
  copied = tab.copied() else ""
  expect copied.starts_with("http")
  "/" + copied.split('/').list()[3..].join("/")
}

test "slices can be shared from the first cut on, which leaves the address alone" {
  set_time_limit(2m)
  tab = open_tab("/?cheese=mild-7")
  expect not tab.is_visible("Share slices")
  cut_at(tab, 80)
  expect share(tab) == "/?cheese=mild-7&slices=80.90.0"
  expect tab.is_visible("Copied a link to these slices.")
  for position in [68, 56] { cut_at(tab, position) }
  tab.click("Slice 2")
  mark(tab, "Alfie", 3)
  tab.click("Alfie to exit 1")
  expect tab.is_visible("Opening 3, marked as Alfie's")
  expect share(tab) == "/?cheese=mild-7&slices=80.90.0_68.90.0_56.90.0"
  expect tab.address() == "/?cheese=mild-7"
}

test "a link tells of no pair, wire or result, before the melt or after" {
  set_time_limit(2m)
  tab = open_sliced_mild_7()
  plain = share(tab)
  push_wire(tab, "exit 5")
  pair_all(tab, [1, 5, 3, 2, 4])
  expect share(tab) == plain
  melt(tab)
  expect share(tab) == plain
}

test "a link leaves out whatever else is in the address" {
  tab = open_tab("/?from=mail&cheese=mild-7#top")
  cut_at(tab, 5)
  expect share(tab) == "/?cheese=mild-7&slices=5.90.0"
}

test "the page says when the browser wouldn't copy the link" with Copier = Refusing {} {
  tab = open_tab("/")
  cut_at(tab, 50)
  tab.click("Share slices")
  expect tab.is_visible("This browser wouldn't copy the link.") and tab.copied() is none
}

test "How to play mentions sharing" {
  tab = open_tab("/")
  tab.click("How to play")
  expect tab.has_text(css("dialog"), "Share slices copies a link")
}

const three_slices = "/?cheese=mild-7&slices=80.90.0_68.90.0_56.90.0"

// How many openings each slice has.
fn openings(tab: BrowserTab) -> List<Int> {
  List.filled_by(tab.count(css("[role=tab]")), i => {
    tab.click("Slice {i + 1}")
    tab.count(css(".oval"))
  })
}

// Each toast ends with the cross that dismisses it.
fn notices(tab: BrowserTab) -> List<Text> {
  tab.texts(css(".toasts [data-kind]")).map(text => Text(text.trim_suffix(" ×")))
}

test "a friend gets just the link's slices, in the frame, and plays on" {
  set_time_limit(2m)
  tab = open_tab(three_slices)
  expect tab.attribute("Slice 1", "aria-selected") == "true"
  expect tab.attribute("Frame", "aria-pressed") == "true" and notices(tab).is_empty()
  expect supply(tab) == "3 slices left" and tab.is_visible("0 of 5 paired")
  expect tab.address() == "/?cheese=mild-7" and openings(tab) == [2, 4, 4]
  expect saved_diary(tab).entries[0].marks.is_empty()
  cut_at(tab, 44)
  tab.reload()
  expect openings(tab).size == 4 and supply(tab) == "2 slices left"
}

test "a link with every slice leads on to wires and the melt, and can be shared again" {
  set_time_limit(2m)
  address = "/?cheese=mature-42&slices=50.90.0_50.0.0_50.0.90_70.90.0_30.90.0"
  tab = open_tab(address)
  expect openings(tab) == [5, 4, 4, 5, 4]
  push_wire(tab, "slice 2 opening 4")
  expect wires(tab)
    == ["From slice 2 opening 4: slice 1 opening 5, slice 4 opening 4, slice 5 opening 4."]
  pair_all(tab, [1, 4, 3, 2, 5])
  melt(tab)
  expect tab.is_visible("You traced 5 of 5 worms with 5 slices and 1 wire.")
  expect share(tab) == address
  tab.click("Challenge a friend")
  expect (tab.copied() else "").ends_with("/?cheese=mature-42")
}

test "slanted slices reach a friend" {
  set_time_limit(2m)
  tab = open_tab("/?cheese=pungent-3")
  for (slide, tilt, turn) in [(40, -45, 30), (95, 0, -90)] {
    tab.type("Tilt", "{tilt}")
    tab.type("Turn", "{turn}")
    cut_at(tab, slide)
  }

  address = share(tab)
  expect address == "/?cheese=pungent-3&slices=40.-45.30_95.0.-90"
  friend = open_tab(address, browser: "friend")
  expect openings(friend) == [6, 2] and supply(friend) == "3 slices left"
}

test "a link whose slices can't be read opens its cheese with none" {
  set_time_limit(2m)
  too_many = "10.90.0_20.90.0_30.90.0_40.90.0_50.90.0_60.90.0_70.90.0"
  slices = each(
    each("80.90.0_68.90", "80.90.0.0", "80.90.0_96.90.0", "50.91.0", "top"),
    each(too_many, "80.90.0_80.90.0", "%FF%"),
  )

  tab = open_tab("/?cheese=mild-7&slices={slices}")
  expect notices(tab) == ["That link's slices couldn't be read."]
  expect tab.is_visible("Mild No. 7") and supply(tab) == "6 slices left"
  expect tab.address() == "/?cheese=mild-7"
}

test "an empty list of slices is a plain link" {
  tab = open_tab("/?cheese=mild-7&slices=")
  expect tab.is_visible("Mild No. 7") and supply(tab) == "6 slices left" and notices(tab).is_empty()
  cut_at(tab, 50)
  tab.visit("/?cheese=mild-7&slices=")
  expect supply(tab) == "5 slices left" and notices(tab).is_empty()
  expect tab.address() == "/?cheese=mild-7"
}

test "a link that names no cheese doesn't cut the one in hand" {
  tab = open_tab("/?{each("cheese=brie-7&", "")}slices=80.90.0")
  expect notices(tab) == ["That link doesn't name a cheese, so here's Mild No. 1."]
  expect supply(tab) == "6 slices left" and tab.address() == "/?cheese=mild-1"
}

test "a link leaves another cheese's round to go back to" {
  set_time_limit(2m)
  tab = open_tab("/")
  cut_at(tab, 50)
  tab.visit(three_slices)
  expect tab.is_visible("Mild No. 7") and openings(tab) == [2, 4, 4]
  tab.click("New cheese")
  tab.click("Mild No. 1")
  expect share(tab) == "/?cheese=mild-1&slices=50.90.0"
  tab.back()
  expect tab.address() == "/?cheese=mild-7" and supply(tab) == "3 slices left"
}

test "a link that's sent back adds its new slices in every tab, and keeps the notes" {
  set_time_limit(2m)
  tab = open_cut("mild-7", [80])
  mark(tab, "Bea", 2)
  tab.click("Bea to exit 5")
  for other in [open_tab(three_slices), open_tab(three_slices), tab] {
    expect other.is_visible("Opening 2, marked as Bea's") and answer(other) == "-5---"
    expect supply(other) == "3 slices left" and notices(other).is_empty()
  }
}

test "a link takes nothing back from a round with other slices, or more" {
  set_time_limit(2m)
  (slices, notice) = each(
    ("80.90.0_56.90.0", "You've cut this cheese differently, so that link's slices weren't used."),
    ("80.90.0_68.90.0", "You have that link's slices already, and your later ones too."),
  )

  tab = open_sliced_mild_7()
  push_wire(tab, "exit 5")
  saved = storage_of(tab)
  tab.visit("/?cheese=mild-7&slices={slices}")
  expect notices(tab) == [notice] and tab.address() == "/?cheese=mild-7"
  expect tab.is_visible("No slices left, 1 wire used") and storage_of(tab) == saved
}

test "a link doesn't give a melted cheese more slices, or a second guess" {
  set_time_limit(2m)
  tab = open_cut("mild-7", [80])
  pair_all(tab, [1, 2, 3, 4, 5])
  tab.click("Melt the cheese")
  tab.visit(three_slices)
  expect notices(tab) == ["You've melted this cheese already, so that link's slices weren't used."]
  expect tab.is_visible("You traced 2 of 5 worms with 1 slice.")
}

test "a link's slices that couldn't be saved are saved with the next move" {
  set_time_limit(2m)
  tab = open_tab("/")
  tab.set_storage_full(true)
  tab.visit(three_slices)
  expect supply(tab) == "3 slices left"
  expect tab.is_visible("Your changes couldn't be saved on this device.")
  tab.set_storage_full(false)
  tab.click("Bea to exit 5")
  tab.reload()
  expect supply(tab) == "3 slices left"
}
