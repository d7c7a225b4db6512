// Where each opening lies along its tunnel, and so what a wire finds. This has the answer in it.
import ./cheese { Cheese, Worm, worm_count }
import ./cut { Cut }
import ./opening { Opening }
import ./round { OvalId }
import ./slice { Stretch }
import ./wire { Wire }

// The openings are in the order that finds are listed in, which says nothing about the tunnels.
pub type Survey { pub readonly stretches: Map<Opening, Stretch> }

pub fn Survey.of(cheese: Cheese, cuts: [Cut]) -> Survey {
  var stretches = Map<Opening, Stretch>()
  for worm in Worm.all {
    stretches[:hole(:entrance(worm))] = Stretch { worm, bites: [0] }
  }

  for exit in 1..=worm_count {
    worm = cheese.worm_leaving(exit)
    stretches[:hole(:exit(exit))] = Stretch { worm, bites: [cheese.tunnel(worm).bites.size - 1] }
  }

  for index, cut in cuts {
    for oval, stretch in slice.stretches(cheese, cut) {
      stretches[:oval(OvalId { slice: index, oval })] = stretch
    }
  }

  Survey { stretches }
}

// Returns none if there's no such opening.
pub fn Survey.wire_from(self, from: Opening) -> Wire? {
  filled = try @stretches.get(from)
  finds =
    @stretches.keys().filter(other => other != from and @are_neighbors(filled, @stretches[other]))
  Wire { from, finds }
}

// A wire gets from one stretch to another if no opening comes between them to stop it. So it runs
// on past an opening that ends just where its own does, or neither's wire would lead any further.
fn Survey.are_neighbors(self, one: Stretch, other: Stretch) -> Bool {
  one.worm == other.worm
    and one.bites.any(
      a => other.bites.any(b => not @is_open_between(one.worm, min(a, b), max(a, b)))
    )
}

fn Survey.is_open_between(self, worm: Worm, low: Size, high: Size) -> Bool {
  @stretches.any((_, stretch) => stretch.worm == worm and stretch.bites.any(at => low < at < high))
}
