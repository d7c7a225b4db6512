// Where each opening lies along its tunnel, and so what a wire finds. This has the answer in it.
import ./cheese { Cheese, Exit, Worm, worm_count }
import ./opening { Opening, OvalId }
import ./slice { Passage, Slice }
import ./space { nearest_point }
import ./wire { Wire }

// The openings are in the order that finds are listed in, which says nothing about the tunnels.
pub type Survey { pub readonly passages: Map<Opening, Passage> }

pub fn Survey.of(cheese: Cheese, slices: [Slice]) -> Survey {
  claim every worm: Worm {
    result.passages.get(:hole(:entrance(worm))) == Passage { worm, bites: [0] }
  }

  claim every exit: Exit {
    result.passages.get(:hole(:exit(exit))) == far_end(cheese, exit)
  }

  claim every id: OvalId {
    result.passages.get(:oval(id))?.worm == owner_of_oval(cheese, slices, id)
  }

  var passages = Map<Opening, Passage>()
  for worm in Worm.all {
    passages[:hole(:entrance(worm))] = Passage { worm, bites: [0] }
  }

  for exit in 1..=worm_count { passages[:hole(:exit(exit))] = far_end(cheese, exit) }

  for index, cut_slice in slices {
    invariant every id: OvalId {
      passages.get(:oval(id))?.worm
        == if id.slice < index { owner_of_oval(cheese, slices, id) } else { none }
    }

    for oval, passage in slice.passages(cheese, cut_slice) {
      invariant every id: OvalId {
        is_done = id.slice < index or (id.slice == index and id.oval < oval)
        passages.get(:oval(id))?.worm
          == if is_done { owner_of_oval(cheese, slices, id) } else { none }
      }

      passages[:oval(OvalId { slice: index, oval })] = passage
    }
  }

  Survey { passages }
}

fn far_end(cheese: Cheese, exit: Exit) -> Passage {
  worm = cheese.worm_leaving(exit)
  Passage { worm, bites: [cheese.tunnel(worm).bites.size - 1] }
}

// An oval belongs to the tunnel that's nearest to its middle, as the melt shows.
pub spec fn owner_of_oval(cheese: Cheese, slices: [Slice], id: OvalId) -> Worm? {
  oval = try (try slices.get(id.slice)).ovals.get(id.oval)
  cheese.worm_nearest(nearest_point(oval.middle))
}

// Returns none if there's no such opening.
pub fn Survey.wire_from(self, from: Opening) -> Wire? {
  claim (result is not none) == @passages.has(from)
  claim if result is some(wire) {
    wire.from == from and every other: Opening { wire.finds.has(other) == @leads(from, other) }
  }

  filled = try @passages.get(from)
  finds =
    @passages.keys().filter(other => other != from and @are_neighbors(filled, @passages[other]))
  Wire { from, finds }
}

pub spec fn Survey.leads(self, from: Opening, to: Opening) -> Bool {
  from != to
    and @passages.get(from) is some(one)
    and @passages.get(to) is some(other)
    and @are_neighbors(one, other)
}

// A wire gets from one passage to another if no opening comes between them to stop it. So it runs
// on past an opening that ends just where its own does, or neither's wire would lead any further.
fn Survey.are_neighbors(self, one: Passage, other: Passage) -> Bool {
  one.worm == other.worm
    and one.bites.any(
      a => other.bites.any(b => not @is_open_between(one.worm, min(a, b), max(a, b)))
    )
}

fn Survey.is_open_between(self, worm: Worm, low: Size, high: Size) -> Bool {
  @passages.any((_, passage) => passage.worm == worm and passage.bites.any(at => low < at < high))
}

// No wire leads out of these openings.
pub spec fn Survey.encloses(self, reached: [Opening]) -> Bool {
  every from in reached {
    every to: Opening { not @leads(from, to) or reached.has(to) }
  }
}

// Wires lead from any bite of a tunnel that's open to any later one.
pub proof fn wires_bridge(
  survey: Survey,
  reached: [Opening],
  from: Opening,
  low: Size,
  to: Opening,
  high: Size,
) {
  require survey.encloses(reached) and reached.has(from) and low <= high
  require survey.passages.has(from) and survey.passages[from].bites.has(low)
  require survey.passages.has(to) and survey.passages[to].bites.has(high)
  require survey.passages[from].worm == survey.passages[to].worm
  claim reached.has(to)
  decreases high - low

  // If an opening would stop the wire, go there first.
  worm = survey.passages[from].worm
  stop = survey.passages.keys().first_where(it => {
    survey.passages[it].worm == worm and survey.passages[it].bites.any(at => low < at < high)
  }) else return

  middle = survey.passages[stop].bites.first_where(at => low < at < high) else return
  wires_bridge(survey, reached, from, low, stop, middle)
  wires_bridge(survey, reached, stop, middle, to, high)
}
