import test_tabs { BrowserTab, css }
import ../draw/colors
import ../draw/flat/sign { Symbol }
import ../draw/patch { Patch }
import ../rules/outline { Spot }
import ../testing/pixels { is_like, layout_in, plate }
import ../testing/player { click_plate_at, mark, melt, open_on_laptop, pair_all }
import ../testing/rounds { five_levels }
import ../testing/saves { round_in }
import ../testing/words { answer, supply, wires }

with test_tabs

fn open_link(code: Str, slices: Str, shown: Int) -> BrowserTab {
  tab = open_on_laptop("/?cheese={code}&{slices}")
  tab.click("Slice {shown}")
  tab
}

// Finds an oval's number, and checks that its dark disc is drawn there.
fn number_spot(tab: BrowserTab, number: Int) -> Spot {
  sign = layout_in(tab).signs.first_where(sign => sign.symbol == Symbol.number(number))
    else panic("the opening has no number")
  expect is_like(tab.color_at(plate, sign.disc.middle.x - 5.3, sign.disc.middle.y), colors.ink)
  sign.disc.middle
}

fn pin_spot(tab: BrowserTab, title: Str) -> Spot {
  layout_in(tab).signs.first_where(sign => sign.opening.title() == title)?.disc.middle
    else panic("the hole has no pin")
}

fn touches(tab: BrowserTab, number: Spot, opening: Int) -> Bool {
  laid_out = layout_in(tab)
  edge = round_in(tab).slices[laid_out.shown].ovals[opening - 1].edge
  Patch.of(edge, laid_out.lens).gap_to(number) < 8.0
}

test "a marked oval's number keeps off its neighbor, and wires its own tunnel" {
  set_time_limit(2m)
  tab = open_link("mature-35", "slices=80.45.0_65.45.0_50.45.0_35.45.0_20.45.0", 3)
  mark(tab, "Alfie", 2)
  two = number_spot(tab, 2)
  expect not touches(tab, two, 4)
  tab.click("Tap to pick")
  click_plate_at(tab, two)
  tab.click("Push the wire")
  expect wires(tab) == ["From slice 3 opening 2: hole A, exit 2."]
}

test "a number doesn't join two ovals of a level slice" {
  set_time_limit(2m)
  tab = open_link("mature-16", five_levels, 2)
  mark(tab, "Alfie", 2)
  expect not touches(tab, number_spot(tab, 2), 4)
}

test "a number beside its oval can be pointed at, and tapped" {
  set_time_limit(2m)
  tab = open_link("pungent-116", five_levels, 2)
  mark(tab, "Alfie", 4)
  reading = tab.texts(css(".reading"))
  tab.click("Tap to pick")
  four = number_spot(tab, 4)
  expect tab.texts(css(".reading")) != reading
  tab.point_at(plate, four.x, four.y)
  expect tab.texts(css(".reading")) == reading
  click_plate_at(tab, four)
  expect tab.value("Opening to wire") == "slice 2 opening 4"
}

test "ovals are numbered with slices left, and the same after the melt" {
  set_time_limit(2m)
  tab = open_link("mild-7", "slices=80.90.0_68.90.0_56.90.0", 3)
  expect supply(tab) == "3 slices left"
  for number in 1..=4 { expect touches(tab, number_spot(tab, number), number) }
  expect round_in(tab).slices[2].ovals[3].edge.any(place => place.x > 999.0)
  pair_all(tab, [1, 5, 3, 2, 4])
  melt(tab)
  for number in 1..=4 { expect touches(tab, number_spot(tab, number), number) }
}

test "an opening that's too small to see has a number, which marks it" {
  set_time_limit(2m)
  tab = open_link("mild-135", "slices=30.38.68", 1)
  expect tab.has_text(css(".reading"), "2 openings.")
  _ = number_spot(tab, 1)
  (two, pin) = (number_spot(tab, 2), pin_spot(tab, "exit 4"))
  expect 19.0 < (two - pin).length() < 26.0
  tab.click("Alfie")
  click_plate_at(tab, two)
  expect tab.is_visible("Opening 2, marked as Alfie's") and tab.is_visible("0 of 5 paired")
}

test "the flat slice's pins choose a worm, give it an exit, and pick a hole for a wire" {
  set_time_limit(2m)
  tab = open_link("pungent-9999", five_levels, 1)
  click_plate_at(tab, pin_spot(tab, "hole D"))
  expect tab.attribute("Dot", "aria-pressed") == "true"
  click_plate_at(tab, pin_spot(tab, "exit 2"))
  expect answer(tab) == "---2-" and round_in(tab).marks.is_empty()
  tab.click("Tap to pick")
  click_plate_at(tab, number_spot(tab, 7))
  expect tab.value("Opening to wire") == "slice 1 opening 7"
  pin = pin_spot(tab, "hole D")
  tab.finger_down(plate, pin.x, pin.y)
  tab.finger_up()
  expect tab.value("Opening to wire") == "hole D"
  tab.click("Push the wire")
  expect wires(tab) == ["From hole D: slice 1 opening 7."]
}

test "a pin comes before the oval under it, and shows that it can be tapped" {
  set_time_limit(2m)
  tab = open_link("pungent-9999", five_levels, 1)
  over_oval = pin_spot(tab, "hole D") - vec2(9.0, 0.0)
  oval = Patch.of(round_in(tab).slices[0].ovals[6].edge, layout_in(tab).lens)
  expect oval.holds(over_oval) and tab.count(css("#plate.pointing")) == 0
  click_plate_at(tab, over_oval)
  expect tab.attribute("Dot", "aria-pressed") == "true" and tab.count(css("#plate.pointing")) == 1
  expect tab.has_text(css(".reading"), "7 openings.")
  tab.hover("Face it")
  expect tab.count(css("#plate.pointing")) == 0
}

// Bea really comes out at exit 2.
test "after the melt, a flat slice's pin picks out the worm that's really there" {
  set_time_limit(2m)
  tab = open_link("pungent-9999", five_levels, 1)
  pair_all(tab, [2, 1, 3, 4, 5])
  melt(tab)
  for (pin, worm) in [("exit 2", "Bea"), ("hole E", "Ezra")] {
    click_plate_at(tab, pin_spot(tab, pin))
    expect tab.attribute(worm, "aria-pressed") == "true"
  }
}

test "an opening that gives no slant says why" {
  set_time_limit(2m)
  tab = open_link("pungent-9999", five_levels, 1)
  for (slice, opening, sentence) in [
    (1, 1, "It runs off the edge, so the knife went through one of the holes."),
    (1, 3, "Very long: the tunnel runs almost along the slice here."),
    (2, 1, "Narrower than a tunnel, so the knife only grazed this one."),
  ] {
    tab.click("Slice {slice}")
    spot = number_spot(tab, opening)
    tab.point_at(plate, spot.x, spot.y)
    expect tab.texts(css(".reading")) == [sentence]
  }
}
