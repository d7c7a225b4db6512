// Where the cutting plane is.
import json { Json }
import ./bearing { Bearing }
import ./plane { Plane }
import ./space { half }

pub type Turn = Int where -90 <= it <= 90
pub type Tilt = Int where -90 <= it <= 90

// How far through the cube the plane is, in percent. It stops short of the ends, so no cut misses.
pub type Position = Int where 5 <= it <= 95

// With a tilt of 90 degrees the plane is level, and with a tilt of 0 it's upright.
pub data Cut { turn: Turn = 0, tilt: Tilt = 90, position: Position = 50 }
pub Cut is Json

pub fn Cut.is_level(self) -> Bool { @tilt.abs() == 90 }

// A level cut ignores its turn, so that every level slice lies square on the plate.
pub fn Cut.effective_turn(self) -> F64 {
  if @is_level() { 0.0 } else { F64(@turn) }
}

pub fn Cut.bearing(self) -> Bearing { Bearing.of(@effective_turn(), F64(@tilt)) }

pub fn Cut.slid_by(self, notches: Int) -> Cut {
  Cut { ..self, position: (@position + notches).clamp(5, 95) }
}

// This cut, aimed squarely at someone who is looking from these angles. From behind the cube,
// that's the same as aiming it straight away from them.
pub fn Cut.facing(self, turn: F64, tilt: F64) -> Cut {
  around = (turn + 90.0).floor_mod(360.0) - 90.0
  if around <= 90.0 {
    return Cut { ..self, turn: degrees(around), tilt: degrees(tilt) }
  }

  Cut { ..self, turn: degrees(around - 180.0), tilt: degrees(-tilt) }
}

fn degrees(angle: F64) -> Int { angle.round().to_int_clamped(-90, 90) }

// How far the plane moves when its position changes by one.
pub fn Cut.notch(self) -> F64 {
  normal = @bearing().toward.abs()
  half * (normal.x + normal.y + normal.z) / 50.0
}

pub fn Cut.plane(self) -> Plane {
  Plane { normal: @bearing().toward, offset: F64(@position - 50) * @notch() }
}

// Different settings can give one plane. For example, turning a level cut changes nothing.
pub fn Cut.is_same_plane(self, other: Cut) -> Bool {
  are_alike(@plane(), other.plane()) or are_alike(@plane(), other.plane().flipped())
}

// Two cuts give one slice, the same way up and so with the same numbers on its ovals.
pub fn Cut.is_same_slice(self, other: Cut) -> Bool {
  @position == other.position and @tilt == other.tilt and (@is_level() or @turn == other.turn)
}

fn are_alike(a: Plane, b: Plane) -> Bool {
  (a.normal - b.normal).length() < 0.0001 and a.offset.is_near(b.offset, 0.01)
}
