// The places where a tunnel can be seen, by the names that the player knows them by.
import json { Json }
import ./cheese { Exit, Worm }
import ./round { OvalId }

pub type HoleName = entrance(Worm) | exit(Exit)
pub HoleName is Json

pub fn HoleName.symbol(self) -> Text {
  match self {
    :entrance(worm) => worm.letter
    :exit(exit) => "{exit}"
  }
}

pub type Opening = hole(HoleName) | oval(OvalId)
pub Opening is Json

pub fn Opening.title(self) -> Text {
  match self {
    :hole(:entrance(worm)) => "hole {worm.letter}"
    :hole(:exit(exit)) => "exit {exit}"
    :oval(id) => "slice {id.slice + 1} opening {id.oval + 1}"
  }
}
