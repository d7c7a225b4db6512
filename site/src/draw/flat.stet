// One slice, laid flat.
import vectors { vec2 }
import extra/space/shapes
import ../rules/cheese { Worm }
import ../rules/cube { Face, Hole }
import ../rules/neighbors { Neighbors, with_neighbors }
import ../rules/opening { Opening }
import ../rules/outline { Disc, Spot }
import ../rules/plane { Plane, middle_of, ring }
import ../rules/round { OvalId, Round }
import ../rules/slice { Oval, Slice }
import ../rules/space { Vector, distance, outward, place_of }
import ./camera { Lens }
import ./colors
import ./ground { Ground, Stand }
import ./holes { Pin }
import ./look { Look }
import ./painter { Painter }
import ./room
import ./sheet
import ./wires

// The pixels that are left on each side for the names of the faces.
const margin = vec2(48.0, 30.0)

// A hole is pinned to a slice if it's within this distance of the edge.
const nearby = 200.0

// In pixels. A larger pin would reach the names of the faces.
const pin_radius = 10.5
const letter_radius = 7.0
const two_digit_radius = 9.0

// A graze's number keeps this far from its middle.
const graze_radius = 5.0

// A lens that looks squarely at the slice, and fits it into a canvas of this size.
fn lens_for(slice: Slice, size: Spot) -> Lens {
  unfitted = Lens { bearing: slice.cut.bearing(), middle: vec2(0.0, 0.0), scale: 1.0 }
  spots = slice.edge.map(corner => unfitted.project(corner))
  var low = spots[0], high = spots[0]
  for spot in spots { (low, high) = (low.min(spot), high.max(spot)) }
  room = (size - margin * 2.0).over(high - low)

  // A sliver off a corner isn't blown up to fill the canvas.
  scale = min(room.x, room.y).clamp(0.01, 0.25)
  Lens { ..unfitted, middle: size / 2.0 - (low + high) * (scale / 2.0), scale }
}

pub fn draw(painter: Painter, round: Round, look: Look, layout: Layout) {
  slice = round.slices[look.shown]
  neighbors = Neighbors.of(round.slices, look.shown)
  sheet.draw(painter, round, look.shown, look)
  if neighbors.over is some(index) {
    painter.dashed([6.0, 5.0], () => trace_over(painter, round, index, look))
  }

  if neighbors.under is some(index) {
    painter.dashed([0.1, 4.0], () => trace_over(painter, round, index, look))
  }

  for index in with_neighbors(round.slices, look.shown) {
    for i, oval in round.slices[index].ovals {
      opening = Opening.oval(OvalId { slice: index, oval: i })
      if look.rings(opening) {
        wires.draw_ring(painter, laid_on(slice, oval), opening, look)
      }
    }
  }

  for name in names(slice, painter.lens) {
    painter.write(name.face.name, name.middle, 11.0, colors.caption)
  }

  for tag in layout.tags { draw_tether(painter, tag) }
  for tag in layout.tags { draw_tag(painter, tag, look) }
}

// A letter needs a disc behind it to stand out from a ring, or from the panel.
pub type Sign = pin(Pin) | letter(worm: Worm, has_disc: Bool) | number(Int)

// A sign on the slice, and the room that it takes up. A line joins it to its `tether`.
pub data Tag { opening: Opening, sign: Sign, disc: Disc, tether: Spot? = none }

// Where things are on a canvas. What's drawn and what's tapped both go by it.
pub data Layout { shown: Size, lens: Lens, tags: List<Tag> }

pub fn Layout.of(round: Round, look: Look, size: Spot) -> Layout? {
  slice = try round.slices.get(look.shown)
  lens = lens_for(slice, size)
  pins = pin_tags(round, lens, look)
  taken = pins.map(tag => tag.disc) + names(slice, lens).flat_map(name => name.discs())
  var ground = Ground(slice, lens, size, taken)
  letters = letter_tags(round, look, edit ground)
  Layout {
    shown: look.shown,
    lens,
    tags: pins + letters + number_tags(round, lens, look, edit ground),
  }
}

fn pin_tags(round: Round, lens: Lens, look: Look) -> List<Tag> {
  var all = List<Tag>()
  for in_frame in holes.pins(round, lens, look) {
    pin = pin_beside(round.slices[look.shown], in_frame, lens, look) else continue
    disc = room.clear_of(pin.disc(lens), all.map(tag => tag.disc))
    all.push(Tag { opening: :hole(pin.name), sign: :pin(pin), disc })
  }

  all
}

fn letter_tags(round: Round, look: Look, edit ground: Ground) -> List<Tag> {
  var all = List<Tag>()
  for oval in 0..round.slices[look.shown].ovals.size {
    id = OvalId { slice: look.shown, oval }
    worm = look.worm_of(round, id) else continue
    Stand { disc, tether } = ground.take_room(oval, letter_radius)
    has_disc = look.rings(:oval(id)) or not ground.is_on_cheese(disc)
    all.push(Tag { opening: :oval(id), sign: :letter(worm, has_disc), disc, tether })
  }

  all
}

fn number_tags(round: Round, lens: Lens, look: Look, edit ground: Ground) -> List<Tag> {
  var all = List<Tag>()
  for i, oval in round.slices[look.shown].ovals {
    // A number stands beside a graze, which it would cover.
    is_graze = oval.edge.all(place => distance(place, oval.middle) < 90.0)
    spared = if is_graze {
      some(Disc { middle: lens.project(oval.middle), radius: graze_radius })
    } else {
      none
    }

    radius = if i + 1 < 10 { letter_radius } else { two_digit_radius }
    Stand { disc, tether } = ground.take_room(i, radius, spared: spared)
    id = OvalId { slice: look.shown, oval: i }
    all.push(Tag { opening: :oval(id), sign: :number(i + 1), disc, tether })
  }

  all
}

fn draw_tether(painter: Painter, tag: Tag) {
  tether = tag.tether else return
  from = tag.disc.middle + (tether - tag.disc.middle).normalize_or_zero() * tag.disc.radius
  painter.tie(from, tether, colors.ink, 3.0)
  painter.stroke_path(colors.cream, 1.2)
}

fn draw_tag(painter: Painter, tag: Tag, look: Look) {
  (lens, spot) = (painter.lens, tag.disc.middle)
  match tag.sign {
    :pin(pin) => {
      head = lens.place_at(spot, pin.head)
      halo = ring(head, lens.bearing.toward, (tag.disc.radius + 2.0) / lens.scale_at(head))
      wires.draw_ring(painter, halo, :hole(pin.name), look)
      holes.draw_head(painter, Pin { ..pin, head })
    }
    :letter(worm, has_disc) => {
      if has_disc { painter.dot(spot, tag.disc.radius, colors.of_worm(worm)) }
      painter.write(worm.letter, spot, 13.0, colors.ink)
    }
    :number(number) => {
      painter.dot(spot, tag.disc.radius, colors.ink)
      painter.write("{number}", spot, 11.0, colors.cream)
    }
  }
}

fn trace_over(painter: Painter, round: Round, index: Size, look: Look) {
  for i, oval in round.slices[index].ovals {
    color =
      look.worm_of(round, OvalId { slice: index, oval: i }).map(colors.of_worm) else colors.rind
    painter.outline(laid_on(round.slices[look.shown], oval), color.mix(colors.ink, 0.2), 1.7)
  }
}

fn laid_on(slice: Slice, oval: Oval) -> List<Vector> {
  plane = slice.cut.plane()
  oval.edge.map(place => plane.foot_of(place))
}

// The way on the canvas that leads out through a face.
fn way_out(lens: Lens, face: Face) -> Spot { lens.direction_of(outward(face)).normalize_or_zero() }

// The ends of the slice's side on a face. Where it just clips a corner of the cube, the slice has
// several corners of its own at one end.
fn side_on(face: Face, slice: Slice) -> [Vector; 2]? {
  corners = Plane.of_face(face).corners_on(slice.edge)
  from = try corners.first()
  [from, try corners.max_by(corner => distance(from, corner))]
}

// A face's name, which is written beside the slice's edge on that face.
data Name { face: Face, middle: Spot }

// The room that a name takes up, a letter at a time.
fn Name.discs(self) -> List<Disc> {
  count = @face.name.size
  List.filled_by(count, i => Disc {
    middle: @middle + vec2(3.5 * F64(2 * i + 1 - count), 0.0),
    radius: 5.5,
  })
}

fn names(slice: Slice, lens: Lens) -> List<Name> {
  Face.all.filter_map(face => name_of(face, slice, lens))
}

fn name_of(face: Face, slice: Slice, lens: Lens) -> Name? {
  ends = try side_on(face, slice)
  if distance(ends[0], ends[1]) * lens.scale <= 40.0 { return none }
  away = way_out(lens, face)
  offset = away.times(vec2(31.0, 22.0)) / away.max_abs_component()
  middle = lens.project(middle_of(ends)) + offset

  // An edge of the cube is on two faces, whose names stand side by side along it.
  sharing = Face.all.filter(other => Plane.of_face(other).corners_on(ends).size == 2)
  if sharing.size == 1 { return Name { face, middle } }
  along = away.perpendicular().abs().times(vec2(22.0, 7.0))
  Name { face, middle: if face == sharing[0] { middle - along } else { middle + along } }
}

// A hole that's near the slice's edge is pinned there, to show where a worm comes in or goes out.
fn place_beside(slice: Slice, hole: Hole) -> Vector? {
  middle = place_of(hole.middle())
  [from, to] = try side_on(hole.face, slice)
  nearest = shapes.closest_point_on_segment(middle, from, to)
  if distance(nearest, middle) > nearby { none } else { nearest }
}

fn pin_beside(slice: Slice, pin: Pin, lens: Lens, look: Look) -> Pin? {
  nearest = try place_beside(slice, pin.hole)
  plane = slice.cut.plane()
  away = (plane.foot_of(nearest + outward(pin.hole.face)) - nearest).normalize_or_zero()

  // A ring would reach the face's name, if its pin stood out as far as the others do.
  head = if look.rings(:hole(pin.name)) { nearest } else { nearest + away * (6.0 / lens.scale) }
  Pin { ..pin, head, is_chosen: false, largest_radius: pin_radius }
}
