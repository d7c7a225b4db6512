// Where the player's notes disagree with their wires. This sees only what the player sees.
import ./cheese { Worm }
import ./opening { Opening }
import ./round { Round }
import ./wire { Wire }

// Each clash is two or more worms that the notes put in one tunnel.
pub fn clashes(round: Round) -> List<List<Worm>> {
  if round.is_melted { return [] }
  chains(round.wires)
    .map(chain => Worm.all.filter(worm => chain.any(opening => worm_on(round, opening) == worm)))
    .filter(worms => worms.size > 1)
}

// Sorts the wired openings into groups that are joined, directly or through others.
fn chains(wires: [Wire]) -> List<List<Opening>> {
  var groups = List<List<Opening>>()
  for wire in wires {
    ends = wire.openings()
    joined = groups.filter(group => ends.any(end => group.has(end))).flat_map(group => group)
    groups.retain(group => not ends.any(end => group.has(end)))
    groups.push(joined + ends)
  }

  groups
}

fn worm_on(round: Round, opening: Opening) -> Worm? {
  match opening {
    :hole(:entrance(worm)) => worm
    :hole(:exit(exit)) => round.pairing.worm_leaving(exit)
    :oval(id) => round.mark_on(id)
  }
}
