// Where things are on the two canvases, and what color they are there.
import test_tabs { BrowserTab, TestColor, css }
import vectors { vec2 }
import ../draw/camera { Camera, Lens }
import ../draw/colors { Color }
import ../draw/flat/layout { Layout }
import ../draw/look { Look }
import ../rules/cube { Hole }
import ../rules/outline { Spot }
import ../rules/space { Vector, outward, place_of }
import ./saves { round_in }

pub const stage = css("#stage")
pub const plate = css("#plate")

// A solid cheese, with no knife and nothing chosen.
pub const at_rest = Look {
  knife: none,
  shown: 0,
  pointed: none,
  worm: none,
  solidity: 1.0,
  sweep: 1.0,
  melt: 0.0,
}

pub fn is_cheese(seen: TestColor) -> Bool {
  seen.a > 220 and seen.r > 190 and seen.g > 130 and seen.b < 160
}

pub fn is_like(seen: TestColor, color: Color) -> Bool {
  channels = [(seen.r, color.red), (seen.g, color.green), (seen.b, color.blue)]
  seen.a > 220 and channels.all(((got, wanted)) => F64(got).is_near(wanted, 24.0))
}

pub fn stage_lens(tab: BrowserTab, camera: Camera = Camera {}) -> Lens {
  box = tab.bounding_box(stage)
  camera.lens(vec2(box.width, box.height))
}

pub fn color_on_stage(tab: BrowserTab, place: Vector, camera: Camera = Camera {}) -> TestColor {
  spot = stage_lens(tab, camera: camera).project(place)
  tab.color_at(stage, spot.x, spot.y)
}

pub fn pin_head(hole: Hole) -> Vector { place_of(hole.middle()) + outward(hole.face) * 250.0 }

// The color of a pin's head, beside its letter or number.
pub fn pin_color(tab: BrowserTab, hole: Hole) -> TestColor {
  spot = stage_lens(tab).project(pin_head(hole))
  tab.color_at(stage, spot.x + 8.0, spot.y)
}

// Where a place on a level slice is on the plate, which has the back at its top. This is worked
// out without the plate's lens.
pub fn spot_on_plate(tab: BrowserTab, place: Vector) -> Spot {
  box = tab.bounding_box(plate)
  scale = min(box.width - 96.0, box.height - 60.0) / 2000.0
  vec2(box.width, box.height) / 2.0 + vec2(place.x, place.z) * scale
}

pub fn color_on_plate(tab: BrowserTab, place: Vector) -> TestColor {
  spot = spot_on_plate(tab, place)
  tab.color_at(plate, spot.x, spot.y)
}

// Where the plate's signs should be, while no opening is ringed.
pub fn layout_in(tab: BrowserTab) -> Layout {
  (round, box) = (round_in(tab), tab.bounding_box(plate))
  number = tab.texts(css("[role=tab][aria-selected=true]"))[0].trim_prefix("Slice").trim().to_int()
  look = Look {
    ..at_rest,
    shown: (number else panic("a slice is shown")) - 1,
    melt: if round.is_melted { 1.0 } else { 0.0 },
  }

  Layout.of(round, look, vec2(box.width.round(), box.height.round())) else panic("it's been cut")
}
