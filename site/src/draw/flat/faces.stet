// Where the flat slice meets the cube's faces, and where their names are written.
import vectors { vec2 }
import ../../rules/cube { Face }
import ../../rules/outline { Disc, Spot }
import ../../rules/plane { Plane, middle_of }
import ../../rules/slice { Slice }
import ../../rules/space { Vector, distance, outward }
import ../camera { Lens }

// The ends of the slice's side on a face. Where it just clips a corner of the cube, the slice has
// several corners of its own at one end.
pub fn side_on(face: Face, slice: Slice) -> [Vector; 2]? {
  corners = Plane.of_face(face).corners_on(slice.edge)
  from = try corners.first()
  [from, try corners.max_by(corner => distance(from, corner))]
}

// A face's name, which is written beside the slice's edge on that face.
pub data Name { face: Face, middle: Spot }

// The room that a name takes up, a letter at a time.
pub fn Name.discs(self) -> List<Disc> {
  count = @face.name.size
  List.filled_by(count, i => Disc {
    middle: @middle + vec2(3.5 * F64(2 * i + 1 - count), 0.0),
    radius: 5.5,
  })
}

pub fn names(slice: Slice, lens: Lens) -> List<Name> {
  Face.all.filter_map(face => name_of(face, slice, lens))
}

fn name_of(face: Face, slice: Slice, lens: Lens) -> Name? {
  ends = try side_on(face, slice)
  if distance(ends[0], ends[1]) * lens.scale <= 40.0 { return none }
  away = way_out(lens, face)
  offset = away.times(vec2(31.0, 22.0)) / away.max_abs_component()
  middle = lens.project(middle_of(ends)) + offset

  // An edge of the cube is on two faces, whose names stand side by side along it.
  sharing = Face.all.filter(other => Plane.of_face(other).corners_on(ends).size == 2)
  if sharing.size == 1 { return Name { face, middle } }
  along = away.perpendicular().abs().times(vec2(22.0, 7.0))
  Name { face, middle: if face == sharing[0] { middle - along } else { middle + along } }
}

// The way on the canvas that leads out through a face.
fn way_out(lens: Lens, face: Face) -> Spot { lens.direction_of(outward(face)).normalize_or_zero() }
