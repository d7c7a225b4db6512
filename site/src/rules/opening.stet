// The places where a tunnel can be seen, by the names that the player knows them by.
import json { Json }
import ./cheese { Exit, Worm }

pub type HoleName = entrance(Worm) | exit(Exit)
pub HoleName is Json

pub fn HoleName.symbol(self) -> Text {
  match self {
    :entrance(worm) => worm.letter
    :exit(exit) => "{exit}"
  }
}

// An oval, by its slice's place in the round and its own place in the slice.
pub data OvalId { slice: Size, oval: Size }
pub OvalId is Json

pub type Opening = hole(HoleName) | oval(OvalId)
pub Opening is Json

pub fn Opening.title(self) -> Text {
  match self {
    :hole(:entrance(worm)) => "hole {worm.letter}"
    :hole(:exit(exit)) => "exit {exit}"
    :oval(id) => "slice {id.slice + 1} opening {id.oval + 1}"
  }
}
