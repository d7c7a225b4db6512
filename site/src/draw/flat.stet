// One slice, laid flat.
import vectors { vec2 }
import extra/space/shapes
import ../rules/cheese { Worm }
import ../rules/cube { Face, Hole }
import ../rules/neighbors { Neighbors, with_neighbors }
import ../rules/opening { Opening }
import ../rules/outline { Disc, Spot }
import ../rules/plane { Plane, middle_of, ring }
import ../rules/round { OvalId, Round }
import ../rules/slice { Oval, Slice }
import ../rules/space { Vector, distance, outward, place_of }
import ./camera { Lens }
import ./colors
import ./ground { Ground }
import ./holes { Pin }
import ./look { Look }
import ./painter { Painter }
import ./nudge
import ./sheet
import ./wires

// The pixels that are left on each side for the names of the faces.
const margin = vec2(48.0, 30.0)

// A hole is pinned to a slice if it's within this distance of the edge.
const nearby = 200.0

// In pixels. A larger pin would reach the names of the faces.
const pin_radius = 10.5
const letter_radius = 7.0
const one_digit_radius = 7.0
const two_digit_radius = 9.0

// An oval is small if all of its edge is within this distance of its middle, in the cheese's units.
// That's a little less than a tunnel's radius.
const small_oval_reach = 90.0

// A small oval's number keeps this many pixels from its middle.
const spared_radius = 5.0

// A lens that looks squarely at the slice, and fits it into a canvas of this size.
fn lens_for(slice: Slice, size: Spot) -> Lens {
  unfitted = Lens { bearing: slice.cut.bearing(), middle: vec2(0.0, 0.0), scale: 1.0 }
  spots = slice.edge.map(corner => unfitted.project(corner))
  var low = spots[0], high = spots[0]
  for spot in spots { (low, high) = (low.min(spot), high.max(spot)) }
  room = (size - margin * 2.0).over(high - low)

  // A sliver off a corner isn't blown up to fill the canvas.
  scale = min(room.x, room.y).clamp(0.01, 0.25)
  Lens { ..unfitted, middle: size / 2.0 - (low + high) * (scale / 2.0), scale }
}

pub fn draw(painter: Painter, round: Round, look: Look, layout: Layout) {
  slice = round.slices[look.shown]
  neighbors = Neighbors.of(round.slices, look.shown)
  sheet.draw(painter, round, look.shown, look)
  if neighbors.over is some(index) {
    painter.dashed([6.0, 5.0], () => trace_over(painter, round, index, look))
  }

  if neighbors.under is some(index) {
    painter.dashed([0.1, 4.0], () => trace_over(painter, round, index, look))
  }

  for index in with_neighbors(round.slices, look.shown) {
    for i, oval in round.slices[index].ovals {
      opening = Opening.oval(OvalId { slice: index, oval: i })
      if look.rings(opening) {
        wires.draw_ring(painter, laid_on(slice, oval), opening, look)
      }
    }
  }

  for name in names(slice, painter.lens) {
    painter.write(name.face.name, name.middle, 11.0, colors.caption)
  }

  for sign in layout.signs { draw_tether(painter, sign) }
  for sign in layout.signs { draw_sign(painter, sign, look) }
}

// What a sign shows. A letter needs a disc behind it to stand out from a ring, or from the panel.
pub type Symbol = pin(Pin) | letter(worm: Worm, has_disc: Bool) | number(Int)

// A sign stands for an opening, and takes up the room of its `disc`. If it isn't plain which oval
// that is, a line joins it to `tether`, a spot on the oval's edge.
pub data Sign { opening: Opening, symbol: Symbol, disc: Disc, tether: Spot? = none }

// Where things are on a canvas. What's drawn and what's tapped both go by it.
pub data Layout { shown: Size, lens: Lens, signs: List<Sign> }

pub fn Layout.of(round: Round, look: Look, size: Spot) -> Layout? {
  slice = try round.slices.get(look.shown)
  lens = lens_for(slice, size)
  pins = pin_signs(round, lens, look)
  taken = pins.map(sign => sign.disc) + names(slice, lens).flat_map(name => name.discs())
  var ground = Ground(slice, lens, size, taken)
  letters = letter_signs(round, look, edit ground)
  Layout {
    shown: look.shown,
    lens,
    signs: pins + letters + number_signs(round, lens, look, edit ground),
  }
}

fn pin_signs(round: Round, lens: Lens, look: Look) -> List<Sign> {
  var all = List<Sign>()
  for in_frame in holes.pins(round, lens, look) {
    pin = pin_beside(round.slices[look.shown], in_frame, lens, look) else continue
    disc = nudge.clear_of(pin.disc(lens), all.map(sign => sign.disc))
    all.push(Sign { opening: :hole(pin.name), symbol: :pin(pin), disc })
  }

  all
}

fn letter_signs(round: Round, look: Look, edit ground: Ground) -> List<Sign> {
  var all = List<Sign>()
  for oval in 0..round.slices[look.shown].ovals.size {
    id = OvalId { slice: look.shown, oval }
    worm = look.worm_of(round, id) else continue
    (disc, tether) = ground.place(oval, letter_radius)
    has_disc = look.rings(:oval(id)) or not ground.is_on_cheese(disc)
    all.push(Sign { opening: :oval(id), symbol: :letter(worm, has_disc), disc, tether })
  }

  all
}

fn number_signs(round: Round, lens: Lens, look: Look, edit ground: Ground) -> List<Sign> {
  var all = List<Sign>()
  for i, oval in round.slices[look.shown].ovals {
    radius = if i + 1 < 10 { one_digit_radius } else { two_digit_radius }
    (disc, tether) = ground.place(i, radius, spared: part_to_spare(oval, lens))
    id = OvalId { slice: look.shown, oval: i }
    all.push(Sign { opening: :oval(id), symbol: :number(i + 1), disc, tether })
  }

  all
}

// A number would hide a small oval, so it stands beside one if it can.
fn part_to_spare(oval: Oval, lens: Lens) -> Disc? {
  is_small = oval.edge.all(place => distance(place, oval.middle) < small_oval_reach)
  if is_small {
    Disc { middle: lens.project(oval.middle), radius: spared_radius }
  } else {
    none
  }
}

fn draw_tether(painter: Painter, sign: Sign) {
  tether = sign.tether else return
  from = sign.disc.middle + (tether - sign.disc.middle).normalize_or_zero() * sign.disc.radius
  painter.tie(from, tether, colors.ink, 3.0)
  painter.stroke_path(colors.cream, 1.2)
}

fn draw_sign(painter: Painter, sign: Sign, look: Look) {
  (lens, spot) = (painter.lens, sign.disc.middle)
  match sign.symbol {
    :pin(pin) => {
      head = lens.place_at(spot, pin.head)
      halo = ring(head, lens.bearing.toward, (sign.disc.radius + 2.0) / lens.scale_at(head))
      wires.draw_ring(painter, halo, :hole(pin.name), look)
      holes.draw_head(painter, Pin { ..pin, head })
    }
    :letter(worm, has_disc) => {
      if has_disc { painter.dot(spot, sign.disc.radius, colors.of_worm(worm)) }
      painter.write(worm.letter, spot, 13.0, colors.ink)
    }
    :number(number) => {
      painter.dot(spot, sign.disc.radius, colors.ink)
      painter.write("{number}", spot, 11.0, colors.cream)
    }
  }
}

fn trace_over(painter: Painter, round: Round, index: Size, look: Look) {
  for i, oval in round.slices[index].ovals {
    color =
      look.worm_of(round, OvalId { slice: index, oval: i }).map(colors.of_worm) else colors.rind
    painter.outline(laid_on(round.slices[look.shown], oval), color.mix(colors.ink, 0.2), 1.7)
  }
}

fn laid_on(slice: Slice, oval: Oval) -> List<Vector> {
  plane = slice.cut.plane()
  oval.edge.map(place => plane.foot_of(place))
}

// The way on the canvas that leads out through a face.
fn way_out(lens: Lens, face: Face) -> Spot { lens.direction_of(outward(face)).normalize_or_zero() }

// The ends of the slice's side on a face. Where it just clips a corner of the cube, the slice has
// several corners of its own at one end.
fn side_on(face: Face, slice: Slice) -> [Vector; 2]? {
  corners = Plane.of_face(face).corners_on(slice.edge)
  from = try corners.first()
  [from, try corners.max_by(corner => distance(from, corner))]
}

// A face's name, which is written beside the slice's edge on that face.
data Name { face: Face, middle: Spot }

// The room that a name takes up, a letter at a time.
fn Name.discs(self) -> List<Disc> {
  count = @face.name.size
  List.filled_by(count, i => Disc {
    middle: @middle + vec2(3.5 * F64(2 * i + 1 - count), 0.0),
    radius: 5.5,
  })
}

fn names(slice: Slice, lens: Lens) -> List<Name> {
  Face.all.filter_map(face => name_of(face, slice, lens))
}

fn name_of(face: Face, slice: Slice, lens: Lens) -> Name? {
  ends = try side_on(face, slice)
  if distance(ends[0], ends[1]) * lens.scale <= 40.0 { return none }
  away = way_out(lens, face)
  offset = away.times(vec2(31.0, 22.0)) / away.max_abs_component()
  middle = lens.project(middle_of(ends)) + offset

  // An edge of the cube is on two faces, whose names stand side by side along it.
  sharing = Face.all.filter(other => Plane.of_face(other).corners_on(ends).size == 2)
  if sharing.size == 1 { return Name { face, middle } }
  along = away.perpendicular().abs().times(vec2(22.0, 7.0))
  Name { face, middle: if face == sharing[0] { middle - along } else { middle + along } }
}

// A hole that's near the slice's edge is pinned there, to show where a worm comes in or goes out.
fn place_beside(slice: Slice, hole: Hole) -> Vector? {
  middle = place_of(hole.middle())
  [from, to] = try side_on(hole.face, slice)
  nearest = shapes.closest_point_on_segment(middle, from, to)
  if distance(nearest, middle) > nearby { none } else { nearest }
}

fn pin_beside(slice: Slice, pin: Pin, lens: Lens, look: Look) -> Pin? {
  nearest = try place_beside(slice, pin.hole)
  plane = slice.cut.plane()
  away = (plane.foot_of(nearest + outward(pin.hole.face)) - nearest).normalize_or_zero()

  // A ring would reach the face's name, if its pin stood out as far as the others do.
  head = if look.rings(:hole(pin.name)) { nearest } else { nearest + away * (6.0 / lens.scale) }
  Pin { ..pin, head, is_chosen: false, largest_radius: pin_radius }
}
