import test_tabs { css, open_tab }
import ../testing/player { cut_at, mark, melt, pair_all, push_wire }
import ../testing/rounds { open_cut, open_sliced_mild_7, three_slices }
import ../testing/saves { saved_diary, storage_of }
import ../testing/words { answer, notices, openings, supply }

with test_tabs

test "a link opens its cheese, and leaves the last one as it was" {
  tab = open_tab("/")
  expect tab.address() == "/?cheese=mild-1"
  tab.click("Bea to exit 4")
  tab.visit("/?cheese=mature-7")
  expect answer(tab) == "-----" and supply(tab) == "5 slices left"
  tab.visit("/")
  expect answer(tab) == "-4---"
}

// The other tests of the generator run as native code, and this runs the page's JavaScript.
test "a link to a riper cheese opens the one that it always has" {
  (code, faces, exits) = each(
    ("mature-42", "back top front left left", [1, 4, 3, 2, 5]),
    ("pungent-9999", "left right back right front", [3, 2, 5, 1, 4]),
  )

  tab = open_tab("/?cheese={code}")
  expect tab.texts(css(".name small")).join(" ") == faces
  pair_all(tab, exits)
  melt(tab)
  expect tab.is_visible("You traced 5 of 5 worms with 0 slices.")
}

test "a broken link says so" {
  tab = open_tab("/?cheese=brie-0")
  expect tab.is_visible("That link doesn't name a cheese, so here's Mild No. 1.")
}

test "a friend gets just the link's slices, in the frame, and plays on" {
  set_time_limit(2m)
  tab = open_tab(three_slices)
  expect tab.attribute("Slice 1", "aria-selected") == "true"
  expect tab.attribute("Frame", "aria-pressed") == "true" and notices(tab).is_empty()
  expect supply(tab) == "3 slices left" and tab.is_visible("0 of 5 paired")
  expect tab.address() == "/?cheese=mild-7" and openings(tab) == [2, 4, 4]
  expect saved_diary(tab).entries[0].marks.is_empty()
  cut_at(tab, 44)
  tab.reload()
  expect openings(tab).size == 4 and supply(tab) == "2 slices left"
}

test "a link whose slices can't be read opens its cheese with none" {
  set_time_limit(2m)
  too_many = "10.90.0_20.90.0_30.90.0_40.90.0_50.90.0_60.90.0_70.90.0"
  slices = each(
    each("80.90.0_68.90", "80.90.0.0", "80.90.0_96.90.0", "50.91.0", "top"),
    each(too_many, "80.90.0_80.90.0", "%FF%"),
  )

  tab = open_tab("/?cheese=mild-7&slices={slices}")
  expect notices(tab) == ["That link's slices couldn't be read."]
  expect tab.is_visible("Mild No. 7") and supply(tab) == "6 slices left"
  expect tab.address() == "/?cheese=mild-7"
}

test "an empty list of slices is a plain link" {
  tab = open_tab("/?cheese=mild-7&slices=")
  expect tab.is_visible("Mild No. 7") and supply(tab) == "6 slices left" and notices(tab).is_empty()
  cut_at(tab, 50)
  tab.visit("/?cheese=mild-7&slices=")
  expect supply(tab) == "5 slices left" and notices(tab).is_empty()
  expect tab.address() == "/?cheese=mild-7"
}

test "a link that names no cheese doesn't cut the one in hand" {
  tab = open_tab("/?{each("cheese=brie-7&", "")}slices=80.90.0")
  expect notices(tab) == ["That link doesn't name a cheese, so here's Mild No. 1."]
  expect supply(tab) == "6 slices left" and tab.address() == "/?cheese=mild-1"
}

test "a link that's sent back adds its new slices in every tab, and keeps the notes" {
  set_time_limit(2m)
  tab = open_cut("mild-7", [80])
  mark(tab, "Bea", 2)
  tab.click("Bea to exit 5")
  for other in [open_tab(three_slices), open_tab(three_slices), tab] {
    expect other.is_visible("Opening 2, marked as Bea's") and answer(other) == "-5---"
    expect supply(other) == "3 slices left" and notices(other).is_empty()
  }
}

test "a link takes nothing back from a round with other slices, or more" {
  set_time_limit(2m)
  (slices, notice) = each(
    ("80.90.0_56.90.0", "You've cut this cheese differently, so that link's slices weren't used."),
    ("80.90.0_68.90.0", "You have that link's slices already, and your later ones too."),
  )

  tab = open_sliced_mild_7()
  push_wire(tab, "exit 5")
  saved = storage_of(tab)
  tab.visit("/?cheese=mild-7&slices={slices}")
  expect notices(tab) == [notice] and tab.address() == "/?cheese=mild-7"
  expect tab.is_visible("No slices left, 1 wire used") and storage_of(tab) == saved
}

test "a link doesn't give a melted cheese more slices, or a second guess" {
  set_time_limit(2m)
  tab = open_cut("mild-7", [80])
  pair_all(tab, [1, 2, 3, 4, 5])
  tab.click("Melt the cheese")
  tab.visit(three_slices)
  expect notices(tab) == ["You've melted this cheese already, so that link's slices weren't used."]
  expect tab.is_visible("You traced 2 of 5 worms with 1 slice.")
}

test "a link's slices that couldn't be saved are saved with the next move" {
  set_time_limit(2m)
  tab = open_tab("/")
  tab.set_storage_full(true)
  tab.visit(three_slices)
  expect supply(tab) == "3 slices left"
  expect tab.is_visible("Your changes couldn't be saved on this device.")
  tab.set_storage_full(false)
  tab.click("Bea to exit 5")
  tab.reload()
  expect supply(tab) == "3 slices left"
}
