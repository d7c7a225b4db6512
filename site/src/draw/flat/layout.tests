import vectors { vec2 }
import ../../rules/cheese { Worm }
import ../../rules/cut { Cut }
import ../../rules/generator
import ../../rules/label { Label }
import ../../rules/opening { HoleName, Opening, OvalId }
import ../../rules/outline { Disc }
import ../../rules/slice { Oval, Slice }
import ../../testing/pixels { at_rest }
import ../../testing/rounds { sliced_mild_7 }
import ../picking
import ./fitting { plate_size }

type Width = Int where 280 <= it <= 850
type Height = Int where 176 <= it <= 700

type Stage = slices_left | wires_offered | wired | melting | melted

// A slice of any cheese, at any stage, on a canvas of any size that the page gives it.
data Scene {
  label: Label,
  cut: Cut,
  stage: Stage,
  width: Width,
  height: Height,
  // Each bit stands for an oval.
  unmarked: u8,
  picked: HoleName?,
}

fn Scene.size(self) -> Spot { vec2(F64(@width), F64(@height)) }

fn Scene.lay_out(self) -> (Round, Layout) {
  var round = Round(generator.make(@label), if @stage is :wires_offered | :wired { 1 } else { 2 })
  round.slice(@cut)
  for id in round.oval_ids() {
    if (Int(@unmarked) >> id.oval) & 1 == 0 { round.toggle_mark(id, :bea) }
  }

  if @stage == :wired { round.push_wires([:hole(:exit(1))]) }
  if @stage is :melting | :melted {
    for worm in Worm.all { round.toggle_pair(worm, Int(worm) + 1) }
    round.melt()
  }

  melt = match @stage {
    :melting => 0.5
    :melted => 1.0
    else => 0.0
  }

  look = Look { ..at_rest, melt, picked: @picked.map(name => Opening.hole(name)) }
  (round, Layout.of(round, look, @size()) else panic("it's been cut"))
}

test "every opening has its own number, once, at every stage" (scene: Scene) {
  (round, layout) = scene.lay_out()
  numbers = layout.signs.filter(sign => sign.symbol is :number(_))
  expect numbers.map(sign => sign.opening) == round.oval_ids().map(id => Opening.oval(id))
  for sign in numbers {
    expect sign.symbol is :number(number) and sign.opening.title() == "slice 1 opening {number}"
  }
}

fn letters_in(layout: Layout) -> List<(Opening, Worm)> {
  layout.signs.filter_map(sign => {
    if sign.symbol is :letter(worm, _) { some((sign.opening, worm)) } else { none }
  })
}

test "an oval has its mark's letter, and after the melt every oval has its worm's" (scene: Scene) {
  (round, layout) = scene.lay_out()
  expect letters_in(layout) == round.oval_ids().filter_map(id => {
    worm = if scene.stage == :melted { round.true_worm(id) } else { round.mark_on(id) }
    worm.map(it => (Opening.oval(id), it))
  })
}

// How far a spot is from an oval, which is zero if the oval's edge winds round it.
fn pixels_to(oval: Oval, spot: Spot, lens: Lens) -> F64 {
  ways = oval.edge.map(place => lens.project(place) - spot)
  var winding = 0.0, least = F64.infinity()
  for i, way in ways {
    next = ways[(i + 1) % ways.size]
    winding += way.cross(next).atan2(way.dot(next))
    steps = (next - way).length().to_int_clamped() + 1
    for step in 0..steps {
      least = min(least, way.mix(next, F64(step) / F64(steps)).length())
    }
  }

  if winding.abs() > 3.0 { 0.0 } else { least }
}

// How far a sign is from its own oval, and from the nearest other.
fn gaps(disc: Disc, id: OvalId, round: Round, lens: Lens) -> (F64, F64) {
  var all = round.slices[0].ovals.map(oval => pixels_to(oval, disc.middle, lens) - disc.radius)
  own = all.remove(id.oval)
  (own, all.sorted().first() else F64.infinity())
}

// How far a sign is from the other signs, the faces' names and the canvas's edge.
fn room_round(disc: Disc, others: [Sign], slice: Slice, lens: Lens, size: Spot) -> F64 {
  (x, y) = (disc.middle.x, disc.middle.y)
  to_signs = others.map(other => (other.disc.middle - disc.middle).length() - other.disc.radius)
  to_names = faces.names(slice, lens).map(name => {
    corner = vec2(3.5 * F64(name.face.name.size), 4.0)
    ((name.middle - disc.middle).abs() - corner).max(vec2(0.0, 0.0)).length()
  })

  (to_signs + to_names + [x, y, size.x - x, size.y - y]).sorted()[0] - disc.radius
}

fn expect_plain_signs(scene: Scene) {
  (round, layout) = scene.lay_out()
  (slice, lens) = (round.slices[0], layout.lens)
  for sign in layout.signs {
    :oval(id) = sign.opening else continue
    others = layout.signs.filter(other => other != sign)
    (own, nearest_other) = gaps(sign.disc, id, round, lens)
    expect nearest_other > 1.0 and room_round(sign.disc, others, slice, lens, scene.size()) > -0.1
    if own < 14.5 and own < nearest_other { continue }

    // It isn't plainly beside its oval, so it has a line to it, and there's no room anywhere that
    // is.
    expect sign.tether is some(end) and pixels_to(slice.ovals[id.oval], end, lens) < 1.0
    for x in -40..=40 by 2 {
      for y in -40..=40 by 2 {
        tried = Disc {
          ..sign.disc,
          middle: lens.project(slice.ovals[id.oval].middle) + vec2(F64(x), F64(y)),
        }

        if room_round(tried, others, slice, lens, scene.size()) < 4.0 { continue }
        (to_own, to_other) = gaps(tried, id, round, lens)
        expect not (to_own < 12.0 and to_other > max(to_own, 0.0) + 4.0)
      }
    }
  }
}

test "a number or a letter is by its own oval if there's room, and touches nothing else" (
  scene: Scene,
) {
  expect_plain_signs(scene)
}

fn expect_right_taps(scene: Scene) {
  (round, layout) = scene.lay_out()
  for sign in layout.signs {
    for degrees in 0..360 by 30 {
      angle = F64(degrees).to_radians()
      for reach in [0.0, 0.5, 0.99] {
        spot = sign.disc.middle + vec2(angle.cos(), angle.sin()) * (reach * sign.disc.radius)
        expect picking.opening_on_plate(spot, layout, round) == sign.opening
      }
    }
  }

  for id in round.oval_ids() {
    oval = round.slices[0].ovals[id.oval]
    for spot in oval.edge.chunks(10).map(places => layout.lens.project(places[0])) {
      if layout.signs.all(sign => (sign.disc.middle - spot).length() > sign.disc.radius + 1.5) {
        expect picking.opening_on_plate(spot, layout, round) == Opening.oval(id)
      }
    }
  }
}

test "a tap on any sign, or on an oval where it shows, means its own opening" (scene: Scene) {
  expect_right_taps(scene)
}

// Drawn slices are seldom this crowded.
test "a number that has no room by its oval stands further off, and has a line to it" {
  scene = Scene {
    label: Label { ripeness: :pungent, number: 260 },
    cut: Cut { tilt: 45 },
    stage: :wires_offered,
    width: 280,
    height: 176,
    unmarked: 255,
    picked: none,
  }

  (round, layout) = scene.lay_out()
  expect layout.signs.any(
    sign => sign.opening is :oval(id) and gaps(sign.disc, id, round, layout.lens).0 > 14.5
  )
  expect_plain_signs(scene)
  expect_right_taps(scene)
}

test "the pins of B and E don't cover the letters of their ovals" {
  scene = Scene {
    label: Label { ripeness: :mild, number: 7 },
    cut: Cut { position: 32 },
    stage: :melted,
    width: 360,
    height: 400,
    unmarked: 255,
    picked: none,
  }

  expect letters_in(scene.lay_out().1).map(((_, worm)) => worm.letter).join("") == "BECD"
  expect_plain_signs(scene)
}

// A scene has only one slice, and its numbers may stand anywhere along their ovals.
test "a number that has room stays near its oval's middle, whichever slice is shown" {
  (round, shown) = (sliced_mild_7(), each(0..6))
  layout = Layout.of(round, Look { ..at_rest, shown }, plate_size) else panic("it's been cut")
  for i, oval in round.slices[shown].ovals {
    [number] = layout.signs.filter(sign => sign.symbol == :number(i + 1))
      else panic("an oval has one number")
    expect (number.disc.middle - layout.lens.project(oval.middle)).length() < 24.0
  }
}
