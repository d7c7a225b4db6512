import test_tabs { BrowserTab, css, open_tab, wait }
import ../draw/colors
import ../draw/flat/sign { Symbol }
import ../draw/patch { Patch }
import ../rules/cheese { Worm }
import ../rules/outline { Disc, Spot }
import ../rules/plane { ring }
import ../rules/space { Vector, distance, place_of, vector }
import ../testing/pixels { color_on_plate, is_cheese, is_like, layout_in, plate, spot_on_plate }
import ../testing/player {
  click_plate, click_plate_at, cut_at, mark, melt, open_on_laptop, pair_all,
}
import ../testing/rounds { crossings, first_cheese, five_levels }
import ../testing/saves { round_in }
import ../testing/words { answer, knife_settings, supply, wires }

with test_tabs

fn open_link(code: Str, slices: Str, shown: Int) -> BrowserTab {
  tab = open_on_laptop("/?cheese={code}&{slices}")
  tab.click("Slice {shown}")
  tab
}

// Finds an oval's number, and checks that its dark disc is drawn there.
fn number_spot(tab: BrowserTab, number: Int) -> Spot {
  sign = layout_in(tab).signs.first_where(sign => sign.symbol == Symbol.number(number))
    else panic("the opening has no number")
  expect is_like(tab.color_at(plate, sign.disc.middle.x - 5.3, sign.disc.middle.y), colors.ink)
  sign.disc.middle
}

fn pin_spot(tab: BrowserTab, title: Str) -> Spot {
  layout_in(tab).signs.first_where(sign => sign.opening.title() == title)?.disc.middle
    else panic("the hole has no pin")
}

fn touches(tab: BrowserTab, number: Spot, opening: Int) -> Bool {
  laid_out = layout_in(tab)
  edge = round_in(tab).slices[laid_out.shown].ovals[opening - 1].edge
  Patch.of(edge, laid_out.lens).gap_to(number) < 8.0
}

test "a marked oval's number keeps off its neighbor, and wires its own tunnel" {
  set_time_limit(2m)
  tab = open_link("mature-35", "slices=80.45.0_65.45.0_50.45.0_35.45.0_20.45.0", 3)
  mark(tab, "Alfie", 2)
  two = number_spot(tab, 2)
  expect not touches(tab, two, 4)
  tab.click("Tap to pick")
  click_plate_at(tab, two)
  tab.click("Push the wire")
  expect wires(tab) == ["From slice 3 opening 2: hole A, exit 2."]
}

test "a number doesn't join two ovals of a level slice" {
  set_time_limit(2m)
  tab = open_link("mature-16", five_levels, 2)
  mark(tab, "Alfie", 2)
  expect not touches(tab, number_spot(tab, 2), 4)
}

test "a number beside its oval can be pointed at, and tapped" {
  set_time_limit(2m)
  tab = open_link("pungent-116", five_levels, 2)
  mark(tab, "Alfie", 4)
  reading = tab.texts(css(".reading"))
  tab.click("Tap to pick")
  four = number_spot(tab, 4)
  expect tab.texts(css(".reading")) != reading
  tab.point_at(plate, four.x, four.y)
  expect tab.texts(css(".reading")) == reading
  click_plate_at(tab, four)
  expect tab.value("Opening to wire") == "slice 2 opening 4"
}

test "ovals are numbered with slices left, and the same after the melt" {
  set_time_limit(2m)
  tab = open_link("mild-7", "slices=80.90.0_68.90.0_56.90.0", 3)
  expect supply(tab) == "3 slices left"
  for number in 1..=4 { expect touches(tab, number_spot(tab, number), number) }
  expect round_in(tab).slices[2].ovals[3].edge.any(place => place.x > 999.0)
  pair_all(tab, [1, 5, 3, 2, 4])
  melt(tab)
  for number in 1..=4 { expect touches(tab, number_spot(tab, number), number) }
}

test "an opening that's too small to see has a number, which marks it" {
  set_time_limit(2m)
  tab = open_link("mild-135", "slices=30.38.68", 1)
  expect tab.has_text(css(".reading"), "2 openings.")
  _ = number_spot(tab, 1)
  (two, pin) = (number_spot(tab, 2), pin_spot(tab, "exit 4"))
  expect 19.0 < (two - pin).length() < 26.0
  tab.click("Alfie")
  click_plate_at(tab, two)
  expect tab.is_visible("Opening 2, marked as Alfie's") and tab.is_visible("0 of 5 paired")
}

test "the flat slice's pins choose a worm, give it an exit, and pick a hole for a wire" {
  set_time_limit(2m)
  tab = open_link("pungent-9999", five_levels, 1)
  click_plate_at(tab, pin_spot(tab, "hole D"))
  expect tab.attribute("Dot", "aria-pressed") == "true"
  click_plate_at(tab, pin_spot(tab, "exit 2"))
  expect answer(tab) == "---2-" and round_in(tab).marks.is_empty()
  tab.click("Tap to pick")
  click_plate_at(tab, number_spot(tab, 7))
  expect tab.value("Opening to wire") == "slice 1 opening 7"
  pin = pin_spot(tab, "hole D")
  tab.finger_down(plate, pin.x, pin.y)
  tab.finger_up()
  expect tab.value("Opening to wire") == "hole D"
  tab.click("Push the wire")
  expect wires(tab) == ["From hole D: slice 1 opening 7."]
}

test "a pin comes before the oval under it, and shows that it can be tapped" {
  set_time_limit(2m)
  tab = open_link("pungent-9999", five_levels, 1)
  over_oval = pin_spot(tab, "hole D") - vec2(9.0, 0.0)
  oval = Patch.of(round_in(tab).slices[0].ovals[6].edge, layout_in(tab).lens)
  expect oval.holds(over_oval) and tab.count(css("#plate.pointing")) == 0
  click_plate_at(tab, over_oval)
  expect tab.attribute("Dot", "aria-pressed") == "true" and tab.count(css("#plate.pointing")) == 1
  expect tab.has_text(css(".reading"), "7 openings.")
  tab.hover("Face it")
  expect tab.count(css("#plate.pointing")) == 0
}

// Bea really comes out at exit 2.
test "after the melt, a flat slice's pin picks out the worm that's really there" {
  set_time_limit(2m)
  tab = open_link("pungent-9999", five_levels, 1)
  pair_all(tab, [2, 1, 3, 4, 5])
  melt(tab)
  for (pin, worm) in [("exit 2", "Bea"), ("hole E", "Ezra")] {
    click_plate_at(tab, pin_spot(tab, pin))
    expect tab.attribute(worm, "aria-pressed") == "true"
  }
}

test "an opening that gives no slant says why" {
  set_time_limit(2m)
  tab = open_link("pungent-9999", five_levels, 1)
  for (slice, opening, sentence) in [
    (1, 1, "It runs off the edge, so the knife went through one of the holes."),
    (1, 3, "Very long: the tunnel runs almost along the slice here."),
    (2, 1, "Narrower than a tunnel, so the knife only grazed this one."),
  ] {
    tab.click("Slice {slice}")
    spot = number_spot(tab, opening)
    tab.point_at(plate, spot.x, spot.y)
    expect tab.texts(css(".reading")) == [sentence]
  }
}

fn is_under(discs: [Disc], tab: BrowserTab, place: Vector) -> Bool {
  spot = spot_on_plate(tab, place)
  discs.any(disc => (disc.middle - spot).length() < disc.radius + 1.0)
}

// Compares the plate, at a grid of places, with how far each of them is from the nearest bite. A
// number hides what's under it, so each crossing is also tried 75 away on either side.
fn expect_level_slice(tab: BrowserTab, height: Int) {
  bites = Worm.all.flat_map(worm => first_cheese.tunnel(worm).bites).map(place_of)
  numbers = layout_in(tab).signs.filter(sign => sign.symbol is :number(_)).map(sign => sign.disc)
  around =
    crossings(height).flat_map(place => [-75.0, 0.0, 75.0].map(x => place + vector(x, 0.0, 0.0)))
  showing = around.filter(place => not is_under(numbers, tab, place))
  expect showing.size >= crossings(height).size
  for place in showing { expect is_like(color_on_plate(tab, place), colors.hollow) }

  for x in -900..=900 by 200 {
    for z in -900..=900 by 200 {
      place = vector(F64(x), F64(height), F64(z))
      if is_under(numbers, tab, place) { continue }
      gap = bites.map(bite => distance(bite, place)).sorted()[0]
      if gap < 80.0 { expect is_like(color_on_plate(tab, place), colors.hollow) }
      if gap > 120.0 { expect is_cheese(color_on_plate(tab, place)) }
    }
  }
}

test "the plate shows the newest slice, and an earlier one is just as it was" {
  set_time_limit(2m)
  tab = open_tab("/")
  (position, height) = each((45, -100), (75, 500))
  tab.click("Front")
  cut_at(tab, 50)
  tab.click("Level")
  cut_at(tab, position)
  expect_level_slice(tab, height)
  tab.click("Side")
  cut_at(tab, 50)
  tab.click("Slice 2")
  expect_level_slice(tab, height)
}

test "an opening is read by pointer or by keyboard" {
  tab = open_tab("/")

  // Just under the top, there are only the two tunnels that go straight up to it.
  cut_at(tab, 95)
  expect tab.has_text(css(".reading"), "2 openings.")
  spot = spot_on_plate(tab, place_of(first_cheese.tunnel(:ezra).entrance.middle()))
  tab.point_at(plate, spot.x, spot.y)
  expect tab.texts(css(".reading")) == ["Round: the tunnel goes almost straight through."]
  tab.hover("Level")
  expect tab.has_text(css(".reading"), "2 openings.")
  tab.focus("Opening 2")
  expect tab.has_text(css(".reading"), "Round:")
}

test "Face it turns the frame squarely to the slice" {
  tab = open_tab("/")
  tab.type("Tilt", "-20")
  tab.type("Turn", "70")
  cut_at(tab, 50)
  tab.click("Level")
  tab.click("Face it")
  wait(1s)
  tab.click("Facing me")
  expect knife_settings(tab) == ["50%", "-20°", "70°"]
}

test "Face it shows a level slice the same way up as the plate does" {
  tab = open_tab("/")
  tab.click("Side")
  tab.type("Tilt", "90")
  cut_at(tab, 45)
  tab.click("Face it")
  wait(1s)
  tab.click("Facing me")
  expect knife_settings(tab) == ["45%", "90°", "0°"]
}

test "an opening takes the color of the worm that's being followed, until it's tapped again" {
  tab = open_tab("/")
  cut_at(tab, 95)
  place = place_of(first_cheese.tunnel(:ezra).entrance.point_at(50)) + vector(65.0, 0.0, 0.0)
  click_plate(tab, place)
  expect is_like(color_on_plate(tab, place), colors.hollow)
  tab.click("Cleo")
  click_plate(tab, place)
  expect is_like(color_on_plate(tab, place), colors.of_worm(:cleo))
  tab.press_in("Opening 1, marked as Cleo's", "enter")
  expect is_like(color_on_plate(tab, place), colors.hollow)
}

test "the plate traces the openings of the next parallel slice" {
  tab = open_tab("/")
  cut_at(tab, 5)
  ezras_hole = place_of(first_cheese.tunnel(:ezra).entrance.middle())
  rim = ring(ezras_hole, vector(0.0, 1.0, 0.0), 100.0)
  expect rim.all(place => is_cheese(color_on_plate(tab, place)))
  cut_at(tab, 95)
  expect tab.texts(css(".legend")) == ["Slice 1, under it"]
  tab.click("Slice 1")
  expect tab.texts(css(".legend")) == ["Slice 2, over it"]

  // The line is dashed.
  expect rim.count(place => not is_cheese(color_on_plate(tab, place))) >= 10
}

test "a hole is pinned to the plate's edge only if the slice passes near it" {
  tab = open_tab("/")

  // Alfie goes in on the right, 90 above the middle. This is beside the letter on his pin.
  pin = place_of(first_cheese.tunnel(:alfie).entrance.middle()) + vector(100.0, 0.0, -20.0)
  cut_at(tab, 50)
  expect is_like(color_on_plate(tab, pin), colors.of_worm(:alfie))
  cut_at(tab, 40)
  expect not is_like(color_on_plate(tab, pin), colors.of_worm(:alfie))
}

test "a laptop's flat slice can be enlarged to 480 pixels, and tapped there" {
  set_time_limit(2m)
  tab = open_tab("/")
  (width, height) = each((1000, 640), (1280, 640), (1440, 790))
  tab.resize(width, height)
  cut_at(tab, 95)
  small = tab.bounding_box(plate).width
  tab.click("Enlarge")
  (left, right) = (vector(-980.0, 900.0, 0.0), vector(980.0, 900.0, 0.0))
  expect spot_on_plate(tab, right).x - spot_on_plate(tab, left).x >= 470.0
  expect is_cheese(color_on_plate(tab, left)) and is_cheese(color_on_plate(tab, right))
  expect not tab.overflows_horizontally(css("html, .panel"))
  tab.press("c")
  click_plate(tab, place_of(first_cheese.tunnel(:ezra).entrance.middle()))
  expect tab.is_visible("Opening 1, marked as Cleo's")
  tab.click("Enlarge")
  expect tab.bounding_box(plate).width == small
}
