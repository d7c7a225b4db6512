import test_tabs { BoundingBox, BrowserTab, css, open_blank_tab, open_tab, role, wait }
import ../testing/pixels { pin_head, plate, spot_on_plate }
import ../testing/player { click_plate, click_stage, cut_at, mark, melt, pair_all, push_wire }
import ../testing/rounds { open_cut, open_fully_wired, open_sliced_mild_7, sliced_mild_7 }
import ../testing/saves { clear_storage, save_unheard, saved_diary }
import ../testing/words { answer, wires }

with test_tabs

test "wires are offered after the last slice, and listed as pushed in every tab" {
  set_time_limit(2m)
  tab = open_cut("mild-7", [80, 68, 56, 44, 32])
  expect not tab.is_visible("Push the wire") and not tab.is_visible("Opening to wire")
  cut_at(tab, 20)
  expect tab.is_disabled("Push the wire") and not tab.is_visible("Slide")
  for from in ["slice 3 opening 4", "slice 5 opening 4", "exit 5"] { push_wire(tab, from) }
  listed: List<Text> = [
    "From slice 3 opening 4: exit 1, slice 2 opening 3.",
    "From slice 5 opening 4: slice 4 opening 3, slice 4 opening 4.",
    "From exit 5: slice 1 opening 2.",
  ]

  expect wires(tab) == listed
  tab.reload()
  expect wires(tab) == listed and wires(open_tab("/?cheese=mild-7")) == listed
}

test "choosing an opening again shows its wire for free" {
  set_time_limit(2m)
  tab = open_sliced_mild_7()
  for from in ["slice 2 opening 4", "exit 5"] { push_wire(tab, from) }
  tab.type("Opening to wire", "slice 2 opening 4")
  expect tab.is_disabled("Push the wire") and tab.is_visible("No slices left, 2 wires used")
  expect tab.texts(css(".pushed [aria-pressed=true]"))
    == ["From slice 2 opening 4: hole A, slice 2 opening 3."]
  expect tab.attribute("Slice 2", "aria-selected") == "true"
}

test "two tabs that have each picked an opening lose no wire, and pay once for the same one" {
  set_time_limit(2m)
  (one, two) = (open_sliced_mild_7(), open_tab("/?cheese=mild-7"))
  two.type("Opening to wire", "exit 4")
  push_wire(one, "exit 5")
  two.click("Push the wire")
  one.type("Opening to wire", "hole A")
  push_wire(two, "hole A")
  expect one.is_disabled("Push the wire")
  expect wires(one).size == 3 and wires(one) == wires(two)
}

test "a key that's already held doesn't push a wire, but a fresh press does" {
  set_time_limit(2m)
  tab = open_sliced_mild_7()
  key = each("enter", "space")
  tab.type("Opening to wire", "exit 5")
  tab.focus("Frame")
  tab.key_down(key)
  tab.focus("Push the wire")
  tab.key_repeat(key)
  tab.key_up(key)
  expect wires(tab).is_empty()
  tab.press(key)
  expect wires(tab).size == 1 and tab.is_focused("From exit 5: slice 1 opening 2.")
}

test "a round that was saved before there were wires opens with none, and keeps its mark" {
  set_time_limit(2m)
  cuts =
    [80, 68, 56, 44, 32, 20].map(at => `{"turn":0,"tilt":90,"position":` + "{at}" + `}`).join(",")
  tab = open_blank_tab()
  tab.store(
    :local,
    "diary",
    `{"entries":[{"label":{"ripeness":"mild","number":7},"cuts":[`
      + cuts
      + `],"marks":[{"id":{"slice":3,"oval":0},"worm":"bea"}],"pairs":[]}]}`,
  )
  tab.visit("/")
  expect tab.count(css("[role=tab]")) == 6 and wires(tab).is_empty()
  push_wire(tab, "slice 4 opening 1")
  expect wires(tab) == ["From slice 4 opening 1: slice 3 opening 2, slice 5 opening 1."]
  expect tab.is_visible("Opening 1, marked as Bea's")
  for slice in 1..=6 {
    tab.click("Slice {slice}")
    expect tab.count(css(".oval[aria-label*=marked]")) == if slice == 4 { 1 } else { 0 }
  }
}

fn mild_record(tab: BrowserTab) -> Text {
  tab.click("New cheese")
  record = tab.texts(css(".record"))[0]
  tab.click("Keep this one")
  record
}

test "wires count in the result, the challenge and the record, and stay listed" {
  set_time_limit(2m)
  tab = open_sliced_mild_7()
  for from in ["slice 2 opening 4", "slice 3 opening 4"] { push_wire(tab, from) }
  listed = wires(tab)
  pair_all(tab, [1, 5, 3, 2, 4])
  melt(tab)
  expect tab.is_visible("You traced 5 of 5 worms with 6 slices and 2 wires.")
  expect listed.size == 2 and wires(tab) == listed and not tab.is_visible("Push the wire")
  tab.click("Challenge a friend")
  expect (tab.copied() else "").contains("I traced 5 of 5 worms with 6 slices and 2 wires. ")
  expect mild_record(tab) == "Solved 1 of 1 (1 with wires)"

  tab.click("Next cheese")
  for position in 20..=70 by 10 { cut_at(tab, position) }
  pair_all(tab, [5, 1, 2, 3, 4])
  melt(tab)
  expect tab.is_visible("You traced 5 of 5 worms with 6 slices.") and wires(tab).is_empty()
  expect mild_record(tab) == "Solved 2 of 2 (1 with wires), at best with 6 slices"
}

fn warnings(tab: BrowserTab) -> List<Text> { tab.texts(css(".warnings p")) }

test "a warning names the worms that a chain of wires joins" {
  set_time_limit(2m)
  tab = open_sliced_mild_7()
  for from in ["slice 2 opening 4", "slice 3 opening 4"] { push_wire(tab, from) }
  expect answer(tab) == "-----" and warnings(tab).is_empty()
  tab.click("Bea to exit 1")
  expect warnings(tab) == ["Wires put Alfie and Bea in one tunnel."]
  tab.click("Bea to exit 1")
  tab.click("Slice 1")
  mark(tab, "Dot", 1)
  expect tab.is_visible("Opening 1, marked as Dot's") and warnings(tab).is_empty()
  tab.click("Slice 2")
  mark(tab, "Cleo", 3)
  expect warnings(tab) == ["Wires put Alfie and Cleo in one tunnel."]
  tab.click("Bea to exit 1")
  expect warnings(tab) == ["Wires put Alfie, Bea and Cleo in one tunnel."]
}

test "a warning doesn't stop the melt, and goes with it" {
  set_time_limit(2m)
  tab = open_cut("mild-1", [5, 6, 7, 8, 9, 10])
  push_wire(tab, "hole A")
  expect wires(tab) == ["From hole A: exit 5."]
  pair_all(tab, [1, 5, 2, 3, 4])
  expect warnings(tab) == ["Wires put Alfie and Bea in one tunnel."]
  melt(tab)
  expect tab.is_visible("You traced 3 of 5 worms with 6 slices and 1 wire.")
  expect warnings(tab).is_empty() and mild_record(tab) == "Solved 0 of 1"
}

test "an opening is picked by mouse, touch or key, which spends nothing and changes no note" {
  set_time_limit(2m)
  (tab, round) = (open_sliced_mild_7(), sliced_mild_7())
  tab.click("Bea")
  tab.click("Tap to pick")
  click_stage(tab, pin_head(round.exit_hole(1)))
  expect tab.value("Opening to wire") == "exit 1"
  for _ in 0..2 { click_plate(tab, round.slices[0].ovals[1].middle) }
  expect tab.value("Opening to wire") == "slice 1 opening 2"
  tab.press("c")
  expect tab.value("Opening to wire") == "hole C"
  spot = spot_on_plate(tab, round.slices[0].ovals[0].middle)
  tab.finger_down(plate, spot.x, spot.y)
  tab.finger_up()
  expect tab.value("Opening to wire") == "slice 1 opening 1"
  tab.press_in("Opening 2", "enter")
  expect wires(tab).is_empty()
  tab.double_click("Push the wire")
  expect wires(tab).size == 1 and wires(tab)[0].starts_with("From slice 1 opening 2: exit 5, ")
  expect answer(tab) == "-----" and tab.count(css(".oval[aria-label*=marked]")) == 0
}

test "a tap that wasn't meant for a wire doesn't make one ready" {
  set_time_limit(2m)
  tab = open_sliced_mild_7()
  tab.press_in("Opening 1", "enter")
  expect tab.is_disabled("Push the wire")
  for way_out in ["Tap to pick", "Bea"] {
    tab.click("Tap to pick")
    tab.press("5")
    expect tab.is_enabled("Push the wire")
    tab.click(way_out)
    expect tab.is_disabled("Push the wire")
  }

  tab.press("5")
  expect answer(tab) == "-5---" and tab.is_disabled("Push the wire")
}

test "the wires and a warning fit a laptop, before the melt and after" {
  set_time_limit(2m)
  tab = open_sliced_mild_7()
  for from in ["exit 5", "exit 4", "slice 2 opening 4", "slice 3 opening 4"] {
    push_wire(tab, from)
  }

  pair_all(tab, [5, 1, 3, 2, 4])
  expect warnings(tab).size == 1
  for should_melt in [false, true] {
    if should_melt { melt(tab) }
    for width in [1000, 1280, 1366] {
      tab.resize(width, 640)
      expect tab.bounding_boxes(css(".panel"))
        .all(box => box.y >= 0.0 and box.y + box.height <= 640.0)
    }
  }
}

fn is_inside(inner: BoundingBox, outer: BoundingBox) -> Bool {
  inner.x >= outer.x - 1.0
    and inner.y >= outer.y - 1.0
    and inner.x + inner.width <= outer.x + outer.width + 1.0
    and inner.y + inner.height <= outer.y + outer.height + 1.0
}

fn overlap(a: BoundingBox, b: BoundingBox) -> Bool {
  a.x < b.x + b.width and b.x < a.x + a.width and a.y < b.y + b.height and b.y < a.y + a.height
}

test "four warnings can all be read, and leave the flat slice and the pairs as they were" {
  set_time_limit(3m)
  (width, height) = each((1366, 768), (1000, 700))
  tab = open_fully_wired()
  tab.resize(width, height)
  before = (tab.bounding_box(plate), tab.bounding_box("Melt the cheese"))
  for i, worm in ["Alfie", "Bea", "Cleo", "Dot", "Ezra"] {
    tab.click("{worm} to exit {i + 1}")
    expect (tab.bounding_box(plate), tab.bounding_box("Melt the cheese")) == before
  }

  expect warnings(tab).size == 4
  screen = BoundingBox { x: 0.0, y: 0.0, width: F64(width), height: F64(height) }
  others = tab.bounding_boxes(css(".panel, .actions, .hint"))
  for line in tab.bounding_boxes(css(".warnings p")) {
    expect is_inside(line, tab.bounding_box(css(".warnings"))) and is_inside(line, screen)
    expect not others.any(other => overlap(line, other))
  }
}

test "after the melt the wires are headed, fill their panel in whole lines, and can all be reached" {
  set_time_limit(3m)
  tab = open_fully_wired()
  pair_all(tab, [1, 2, 3, 4, 5])
  expect not tab.is_visible(role(:heading, "Wires"))
  melt(tab)
  expect tab.is_visible(role(:heading, "Wires")) and wires(tab).size == 35
  for (height, lines) in [(640, 5), (768, 4)] {
    tab.resize(1366, height)
    (panel, list) = (tab.bounding_box(css(".verdict")), tab.bounding_box(css(".pushed")))
    shown = tab.bounding_boxes(css(".pushed li")).filter(item => overlap(item, list))
    expect shown.size == lines and shown.all(item => is_inside(item, list))

    // Under it there's the panel's margin of 17 pixels, and no room for another line.
    expect is_inside(list, panel)
      and panel.y + panel.height - (list.y + list.height) < 17.0 + shown[0].height
  }

  for i in 0..35 {
    wire = css("#wire-{i}")
    tab.click(wire)
    expect tab.attribute(wire, "aria-pressed") == "true"
    expect is_inside(tab.bounding_box(wire), tab.bounding_box(css(".pushed")))
  }
}

test "after a wired round too, a double click on Next cheese can't land on Cut a slice" {
  set_time_limit(2m)
  tab = open_sliced_mild_7()
  push_wire(tab, "exit 5")
  pair_all(tab, [1, 5, 3, 2, 4])
  melt(tab)
  screens = [(1366, 768), (1366, 640), (1000, 640), (820, 1100), (390, 1400)]
  nexts = screens.map(((width, height)) => {
    tab.resize(width, height)
    tab.bounding_box("Next cheese")
  })

  tab.click("Next cheese")
  for i, (width, height) in screens {
    tab.resize(width, height)
    expect not overlap(nexts[i], tab.bounding_box("Cut a slice"))
  }
}

test "How to play explains wires" {
  tab = open_tab("/")
  tab.click("How to play")
  expect tab.has_text(css("dialog"), "Pick a hole or an oval, and push a wire.")
}

test "a tab that missed a change of slices doesn't spend a wire on another oval" {
  set_time_limit(2m)
  tab = open_sliced_mild_7()
  tab.type("Opening to wire", "slice 1 opening 1")
  var elsewhere = copy saved_diary(tab).entries[0]
  elsewhere.cuts.reverse()
  save_unheard(tab, elsewhere)
  tab.click("Push the wire")
  expect wires(tab).is_empty() and tab.is_disabled("Push the wire")
}

test "random play with wires breaks nothing" {
  set_time_limit(3m)
  tab = open_sliced_mild_7()
  push_wire(tab, "slice 2 opening 4")
  for control in ["Nearby only", "Enlarge", "Tap to pick"] { tab.click(control) }
  if each(false, true) { clear_storage(tab) }
  tab.run_random_steps(40)
}

test "typing an opening's name in the picker isn't taken for shortcuts" {
  set_time_limit(2m)
  tab = open_sliced_mild_7()
  for key in ["e", "1"] { tab.press_in("Opening to wire", key) }
  expect answer(tab) == "-----" and tab.count(css(".chosen")) == 0
}
