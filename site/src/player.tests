// What the page tests do as a player, and how they read the canvases.
import json
import test_tabs { BrowserTab, TestColor, css, open_blank_tab, wait }
import vectors { vec2 }
import ./draw/camera { Camera, Lens }
import ./draw/colors { Color }
import ./draw/flat/layout { Layout }
import ./draw/holes
import ./draw/look { Look }
import ./rules/cheese { Worm }
import ./rules/cube { Hole }
import ./rules/cut { Position }
import ./rules/diary { Diary }
import ./rules/entry { Entry }
import ./rules/generator
import ./rules/label { Label }
import ./rules/old_diary { OldDiary }
import ./rules/outline { Spot }
import ./rules/round { Round }
import ./rules/samples { level_cuts }
import ./rules/shelf { Leaf, Shelf }
import ./rules/space { Vector, outward, place_of }

pub const stage = css("#stage")

pub const first_cheese = generator.make(Label { ripeness: :mild, number: 1 })

// Where the tunnels pass through a height. This goes by the bites, and not by a Slice.
pub fn crossings(height: Int) -> List<Vector> {
  bites = Worm.all.flat_map(worm => first_cheese.tunnel(worm).bites)
  bites.filter(bite => (bite.y - height).abs() <= 12 and bite.depth() > 200).map(place_of)
}

pub fn cut_at(tab: BrowserTab, position: Int) {
  tab.type("Slide", "{position}")
  tab.click("Cut a slice")
  wait(1s)
}

// The settings of Slide, Tilt and Turn.
pub fn knife_settings(tab: BrowserTab) -> List<Text> { tab.texts(css(".setting")) }

pub fn stage_lens(tab: BrowserTab, camera: Camera = Camera {}) -> Lens {
  box = tab.bounding_box(stage)
  camera.lens(vec2(box.width, box.height))
}

pub fn color_on_stage(tab: BrowserTab, place: Vector, camera: Camera = Camera {}) -> TestColor {
  spot = stage_lens(tab, camera: camera).project(place)
  tab.color_at(stage, spot.x, spot.y)
}

pub fn drag(tab: BrowserTab, from: Spot, travel: Spot) {
  tab.point_at(stage, from.x, from.y)
  tab.pointer_down()
  tab.point_at(stage, from.x + travel.x, from.y + travel.y)
  tab.pointer_up()
}

pub fn is_cheese(seen: TestColor) -> Bool {
  seen.a > 220 and seen.r > 190 and seen.g > 130 and seen.b < 160
}

pub fn is_like(seen: TestColor, color: Color) -> Bool {
  channels = [(seen.r, color.red), (seen.g, color.green), (seen.b, color.blue)]
  seen.a > 220 and channels.all(((got, wanted)) => F64(got).is_near(wanted, 24.0))
}

pub const plate = css("#plate")

// Where a place on a level slice is on the plate, which has the back at its top. This is worked
// out without the plate's lens.
pub fn spot_on_plate(tab: BrowserTab, place: Vector) -> Spot {
  box = tab.bounding_box(plate)
  scale = min(box.width - 96.0, box.height - 60.0) / 2000.0
  vec2(box.width, box.height) / 2.0 + vec2(place.x, place.z) * scale
}

pub fn color_on_plate(tab: BrowserTab, place: Vector) -> TestColor {
  spot = spot_on_plate(tab, place)
  tab.color_at(plate, spot.x, spot.y)
}

pub fn click_plate(tab: BrowserTab, place: Vector) {
  spot = spot_on_plate(tab, place)
  tab.point_at(plate, spot.x, spot.y)
  tab.pointer_down()
  tab.pointer_up()
}

pub fn click_stage(tab: BrowserTab, place: Vector) {
  drag(tab, stage_lens(tab).project(place), vec2(0.0, 0.0))
}

pub fn pin_head(hole: Hole) -> Vector { place_of(hole.middle()) + outward(hole.face) * 250.0 }

// The color of a pin's head, beside its letter or number.
pub fn pin_color(tab: BrowserTab, hole: Hole) -> TestColor {
  spot = stage_lens(tab).project(pin_head(hole))
  tab.color_at(stage, spot.x + 8.0, spot.y)
}

// The exit that each worm has been given, with a dash for none.
pub fn answer(tab: BrowserTab) -> Text {
  Worm.all
    .map(worm => tab.texts(css(".worm-{worm.name} .exit[aria-pressed=true]")).first() else "-")
    .join("")
}

// The first cheese's true exits are 5, 1, 2, 3 and 4.
pub fn pair_all(tab: BrowserTab, exits: [Int]) {
  for i, exit in exits { tab.click("{Worm.all[i].title} to exit {exit}") }
}

pub fn melt(tab: BrowserTab) {
  tab.set_frame_rate(4)
  tab.click("Melt the cheese")
  wait(7s)
}

// Opens an address with nothing saved, at 1366 by 768.
pub fn open_on_laptop(address: Str) -> BrowserTab {
  tab = open_blank_tab()
  tab.resize(1366, 768)
  tab.visit(address)
  tab.set_frame_rate(4)
  tab
}

// A link's slices that use up a mature or a pungent cheese's.
pub const five_levels = "slices=80.90.0_65.90.0_50.90.0_35.90.0_20.90.0"

// Opens a cheese that was saved with these level slices, which is quicker than cutting them.
pub fn open_cut(code: Str, positions: [Position]) -> BrowserTab {
  label = Label.parse(code) else panic("it's a label")
  open_saved(Entry { label, cuts: level_cuts(positions) })
}

fn open_saved(entry: Entry) -> BrowserTab {
  tab = open_blank_tab()
  tab.store(:local, "diary", json.encode(OldDiary { entries: [entry] }))
  tab.visit("/?cheese={entry.label.code()}")
  tab.set_frame_rate(4)
  tab
}

// All that a tab's browser has saved, by key.
pub fn storage_of(tab: BrowserTab) -> Map<Text, Text> {
  Map.of(tab.stored_keys(:local), key => (key, tab.stored(:local, key) else ""))
}

pub fn clear_storage(tab: BrowserTab) {
  for key in tab.stored_keys(:local) { tab.store(:local, key, none) }
}

fn shelf_in(tab: BrowserTab) -> Shelf {
  var found = Shelf(json.try_decode<OldDiary>(tab.stored(:local, "diary") else "") else OldDiary {})
  for _, text in storage_of(tab) {
    if json.try_decode<Leaf>(text) is some(leaf) { found.put(leaf) }
  }

  found
}

pub fn saved_diary(tab: BrowserTab) -> Diary { shelf_in(tab).diary() }

// Saves a round as another tab would, while this one is frozen.
pub fn save_unheard(tab: BrowserTab, entry: Entry) {
  leaf = shelf_in(tab).next_leaf(entry)
  tab.store(:local, leaf.key(), json.encode(leaf), is_heard: false)
}

pub fn round_in(tab: BrowserTab) -> Round {
  entry = saved_diary(tab).entries.last() else panic("a round is saved")
  entry.replay(generator.make(entry.label))
}

// Where the plate's signs should be, while no opening is ringed.
pub fn layout_in(tab: BrowserTab) -> Layout {
  (round, box) = (round_in(tab), tab.bounding_box(plate))
  number = tab.texts(css("[role=tab][aria-selected=true]"))[0].trim_prefix("Slice").trim().to_int()
  look = Look {
    ..holes.at_rest,
    shown: (number else panic("a slice is shown")) - 1,
    melt: if round.is_melted { 1.0 } else { 0.0 },
  }

  Layout.of(round, look, vec2(box.width.round(), box.height.round())) else panic("it's been cut")
}

const six_levels: List<Position> = [80, 68, 56, 44, 32, 20]

// The round that wires are tried in. Its true exits are 1, 5, 3, 2 and 4.
pub fn the_round() -> Round {
  label = Label { ripeness: :mild, number: 7 }
  Entry { label, cuts: level_cuts(six_levels) }.replay(generator.make(label))
}

pub fn open_the_round() -> BrowserTab { open_cut("mild-7", six_levels) }

// Pungent No. 9999, with a wire from each of its 35 openings.
pub fn open_fully_wired() -> BrowserTab {
  label = Label { ripeness: :pungent, number: 9999 }
  cut = Entry { label, cuts: level_cuts([80, 65, 50, 35, 20]) }
  open_saved(Entry { ..cut, wires: cut.replay(generator.make(label)).openings() })
}

pub fn push_wire(tab: BrowserTab, from: Str) {
  tab.type("Opening to wire", from)
  tab.click("Push the wire")
}

pub fn wires(tab: BrowserTab) -> List<Text> { tab.texts(css(".pushed li")) }
