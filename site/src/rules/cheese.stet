// A cheese is five tunnels that keep clear of each other. Nothing can change one once it's made.
import json { Json }
import ./cube { Hole, Point, distance_squared }
import ./tunnel { Tunnel }

pub const worm_count = 5

// An entrance is known by the worm that went in there, and is marked with its letter.
pub table Worm | letter: Str | title: Str {
  alfie        | "A"         | "Alfie"
  bea          | "B"         | "Bea"
  cleo         | "C"         | "Cleo"
  dot          | "D"         | "Dot"
  ezra         | "E"         | "Ezra"
}

pub Worm is Json

// An exit is known by its number.
pub type Exit = Int where 1 <= it <= worm_count

// Both lists are in the order of the worms. Read them only through `tunnel` and `exit_of`, which
// are what app.stet's claims keep from the page.
pub type Cheese { tunnels: List<Tunnel>, exits: List<Exit> }
  claim @tunnels.size == worm_count and @exits.size == worm_count
  claim every later in 0..worm_count {
    every earlier in 0..later {
      @exits[earlier] != @exits[later] and @tunnels[earlier].is_clear_of(@tunnels[later])
    }
  }

// Returns none unless there are five tunnels, clear of each other, with five different exits.
pub fn Cheese.of(take tunnels: List<Tunnel>, take exits: List<Exit>) -> Cheese? {
  if tunnels.size != worm_count or exits.size != worm_count { return none }
  are_separate = worm_count.all_below(later => later.all_below(earlier => {
    exits[earlier] != exits[later] and tunnels[earlier].is_clear_of(tunnels[later])
  }))

  if are_separate { Cheese { tunnels, exits } } else { none }
}

pub fn Cheese.tunnel(self, worm: Worm) -> read Tunnel { @tunnels[Int(worm)] }

pub fn Cheese.exit_of(self, worm: Worm) -> Exit { @exits[Int(worm)] }

// The one worm that comes out at an exit.
pub fn Cheese.worm_leaving(self, exit: Exit) -> Worm {
  claim every worm: Worm { (@exit_of(worm) == exit) == (worm == result) }

  Worm.all.first_where(worm => @exit_of(worm) == exit) else panic("five worms fill five exits")
}

pub fn Cheese.exit_hole(self, exit: Exit) -> Hole { @tunnel(@worm_leaving(exit)).exit }

// The worm whose tunnel passes closest to a point.
pub fn Cheese.worm_nearest(self, point: Point) -> Worm {
  Worm.all.min_by(
    worm => @tunnel(worm).bites.map(bite => distance_squared(bite, point)).sorted()[0]
  ) else panic("there are five worms")
}
