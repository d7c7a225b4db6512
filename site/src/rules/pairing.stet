// The player's answer, which may be unfinished.
import ./cheese { Exit, Worm }

pub type Pairing { exits: Map<Worm, Exit> }
  // No exit is ever given to two worms.
  claim every a: Worm {
    every b: Worm {
      a == b or @exits.get(a) is none or @exits.get(a) != @exits.get(b)
    }
  }

pub fn Pairing.new() -> Pairing { Pairing { exits: Map() } }

pub fn Pairing.exit_of(self, worm: Worm) -> Exit? { @exits.get(worm) }

pub fn Pairing.worm_leaving(self, exit: Exit) -> Worm? {
  Worm.all.first_where(worm => @exit_of(worm) == exit)
}

pub fn Pairing.unpaired(self) -> List<Worm> { Worm.all.filter(worm => @exit_of(worm) is none) }

pub fn Pairing.is_complete(self) -> Bool { Worm.all.all(worm => @exit_of(worm) is not none) }

// Gives the exit to this worm, and takes it from any other. If the worm had it already, it loses
// it.
pub fn Pairing.toggle(edit self, worm: Worm, exit: Exit) {
  claim @exit_of(worm) == if old @exit_of(worm) == exit { none } else { some(exit) }
  claim every other: Worm {
    before = (old self).exit_of(other)
    other == worm or @exit_of(other) == if before == exit { none } else { before }
  }

  had_it = @exit_of(worm) == exit
  @exits.retain((_, given) => given != exit)
  if not had_it { @exits[worm] = exit }
}
