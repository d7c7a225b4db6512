// The cube, measured in whole units so that the rules about it are exact. Its middle is at zero,
// and x points right, y up and z to the front.

pub const half_side = 1000

// A hole's middle is never further than this from the middle of its face, in either direction.
pub const hole_range = 760

pub type Coordinate = Int where -half_side <= it <= half_side
pub type FaceCoordinate = Int where -hole_range <= it <= hole_range

pub data Point { x: Coordinate, y: Coordinate, z: Coordinate }

pub fn distance_squared(a: Point, b: Point) -> Int {
  (a.x - b.x) * (a.x - b.x) + (a.y - b.y) * (a.y - b.y) + (a.z - b.z) * (a.z - b.z)
}

// The dot product of the way from `a` to `b` and the way from `c` to `d`. It's positive if they're
// less than a right angle apart.
pub fn alignment(a: Point, b: Point, c: Point, d: Point) -> Int {
  (b.x - a.x) * (d.x - c.x) + (b.y - a.y) * (d.y - c.y) + (b.z - a.z) * (d.z - c.z)
}

// How far the point is from the nearest face.
pub fn Point.depth(self) -> Int { half_side - max(@x.abs(), max(@y.abs(), @z.abs())) }

pub type Face = top | front | right | back | left | bottom

pub data Hole { face: Face, u: FaceCoordinate, v: FaceCoordinate }

pub type Depth = Int where 0 <= it <= half_side

// The point that is this far straight in from the hole.
pub fn Hole.point_at(self, depth: Depth) -> Point {
  out = half_side - depth
  match @face {
    :top => Point { x: @u, y: out, z: @v }
    :bottom => Point { x: @u, y: -out, z: @v }
    :front => Point { x: @u, y: @v, z: out }
    :back => Point { x: @u, y: @v, z: -out }
    :right => Point { x: out, y: @v, z: @u }
    :left => Point { x: -out, y: @v, z: @u }
  }
}

pub fn Hole.middle(self) -> Point {
  claim result.depth() == 0

  @point_at(0)
}
