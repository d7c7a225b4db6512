// What a cut shows. A slice holds only shapes, so it can't give away whose tunnel an oval is.
import vectors { vec2 }
import ./bearing { Bearing }
import ./cheese { Cheese, Worm }
import ./cube { Point }
import ./cut { Cut }
import ./outline { Disc, Spot }
import ./plane { Plane, middle_of, trim_to_cube }
import ./space { Vector, half, nearest_point, place_of }
import ./tunnel

// Where a tunnel goes through a slice. It's called an oval even where a bend makes it a bean.
pub data Oval { edge: List<Vector>, middle: Vector }

pub data Slice { cut: Cut, edge: List<Vector>, ovals: List<Oval> }

// Narrower discs are left out, since a plane that barely grazed a tunnel would show a row of
// specks.
const least_radius = F64(tunnel.longest_step)

pub fn Slice.of(cheese: Cheese, cut: Cut) -> Slice {
  claim result.cut == cut

  Slice { cut, edge: cut.plane().section(), ovals: traced(cheese, cut).map(((oval, _)) => oval) }
}

// The part of a worm's tunnel that an opening lays open, as the indexes of its bites. Rarely, it's
// in several pieces.
pub data Passage { worm: Worm, bites: List<Size> }

// What each of a slice's ovals lays open. This is kept out of the slice, which the page can read.
pub fn passages(cheese: Cheese, slice: Slice) -> List<Passage> {
  claim result.size == slice.ovals.size
  claim every i, oval in slice.ovals {
    result[i].worm == cheese.worm_nearest(nearest_point(oval.middle))
  }

  blots = traced(cheese, slice.cut).map(((_, blot)) => blot)
  List.filled_by(slice.ovals.size, i => {
    worm = cheese.worm_nearest(nearest_point(slice.ovals[i].middle))
    Passage { worm, bites: indexes_in(blots[i], cheese.tunnel(worm).bites, slice.cut) }
  })
}

// Which of these bites make up a blot.
fn indexes_in(blot: [Disc], bites: [Point], cut: Cut) -> List<Size> {
  (plane, bearing) = (cut.plane(), cut.bearing())
  indexes = List.filled_by(bites.size, at => Size(at))
  indexes.filter(at => disc_of(bites[at], plane, bearing) is some(disc) and blot.has(disc))
}

// The ovals in order, each with the blot that it's the outline of.
fn traced(cheese: Cheese, cut: Cut) -> List<(Oval, List<Disc>)> {
  var listed = List<(Oval, List<Disc>, Vector)>()
  for blot in outline.blots(discs(cheese, cut)) {
    oval = oval_of(blot, cut) else continue

    // Saved marks rely on the order, so here a tie for deepest goes to the bite that was dug first.
    listed.push((oval, blot, deepest(blot, cut) else oval.middle))
  }

  // They were found in the order of the worms, which mustn't show.
  bearing = cut.bearing()
  listed.sort_by(((_, _, place)) => (place.dot(bearing.right), place.dot(bearing.up)))
  listed.map(((oval, blot, _)) => (oval, blot))
}

fn discs(cheese: Cheese, cut: Cut) -> List<Disc> {
  (plane, bearing) = (cut.plane(), cut.bearing())
  Worm.all
    .flat_map(worm => cheese.tunnel(worm).bites)
    .filter_map(bite => disc_of(bite, plane, bearing))
}

// A plane meets each bite that it reaches in a disc.
fn disc_of(bite: Point, plane: Plane, bearing: Bearing) -> Disc? {
  place = place_of(bite)
  radius_squared = F64(tunnel.radius).powi(2) - plane.height_of(place).powi(2)
  if radius_squared < least_radius.powi(2) { return none }
  middle = vec2(place.dot(bearing.right), place.dot(bearing.up))
  Disc { middle, radius: radius_squared.sqrt() }
}

// A bite at a hole is partly in the open air, so its blot may be partly or wholly outside the cube.
fn oval_of(blot: [Disc], cut: Cut) -> Oval? {
  // Ties go by place, so that the order in which the bites were dug doesn't show.
  widest_first = blot.sorted_by(disc => (-disc.radius, disc.middle.x, disc.middle.y))
  edge = trim_to_cube(lift(outline.trace_edge(blot, widest_first[0].middle), cut))
  if edge.size < 3 { return none }

  // The average of a bean's edge may not be in the bean, so that's only used for a sliver.
  Oval { middle: deepest(widest_first, cut) else middle_of(edge), edge }
}

// The middle of the first of the widest discs whose middles are in the cube.
fn deepest(blot: [Disc], cut: Cut) -> Vector? {
  middles = blot.sorted_by(disc => -disc.radius).map(disc => disc.middle)
  lift(middles, cut).first_where(place => place.max_abs_component() < half)
}

// Where spots on the plane are in space.
fn lift(spots: [Spot], cut: Cut) -> List<Vector> {
  bearing = cut.bearing()
  middle = bearing.toward * cut.plane().offset
  spots.map(spot => middle + bearing.right * spot.x + bearing.up * spot.y)
}
