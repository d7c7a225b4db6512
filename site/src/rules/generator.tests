import ./cheese { Worm }
import ./cut { Cut }
import ./fingerprint { fingerprint }
import ./slice { Slice }
import ./space { distance, nearest_point, place_of }

fn tunnels_of(label: Label) -> List<Tunnel> {
  cheese = make(label)
  Worm.all.map(worm => cheese.tunnel(worm))
}

test "a cheese has two holes on every face but the bottom, and no two tunnels come close" {
  tunnels = tunnels_of(Label { ripeness: each(Ripeness.all), number: each(1, 2, 3, 500, 9999) })
  faces = tunnels.flat_map(tunnel => [tunnel.entrance.face, tunnel.exit.face])
  expect Face.all.map(face => faces.count(it => it == face)) == [2, 2, 2, 2, 2, 0]
  for i, tunnel in tunnels {
    for theirs in tunnels[..i].flat_map(other => other.bites) {
      expect tunnel.bites.all(bite => distance(place_of(bite), place_of(theirs)) >= 260.0)
    }
  }
}

fn bites_in(label: Label) -> Int { tunnels_of(label).sum(tunnel => tunnel.bites.size) }

// A worm's way out varies in length by more than a leg, so this only holds on average.
test "riper cheeses have longer tunnels" {
  lengths = Ripeness.all.map(ripeness => {
    List.filled_by(8, i => bites_in(Label { ripeness, number: i + 1 })).sum()
  })

  expect lengths[0] < lengths[1] < lengths[2]
}

test "an exit's number gives nothing away" {
  exits = List.filled_by(100, i => make(Label { ripeness: :mild, number: i + 1 }).exit_of(:alfie))
  for exit in 1..=5 { expect 10 <= exits.count(it => it == exit) <= 30 }
}

// If the numbers were only rotated, one pair would give away the other four.
test "the exits are shuffled for all five worms" {
  answers = List.filled_by(60, i => {
    cheese = make(Label { ripeness: Ripeness.all[i % 3], number: i + 1 })
    Worm.all.map(worm => cheese.exit_of(worm))
  })

  // A fair shuffle gives about 47 different answers in 60.
  expect Set.of(answers).size >= 40
  for worm in Worm.all {
    expect Set.of(answers.map(exits => exits[Int(worm)])).size == 5
  }
}

test "a tunnel never comes back close enough to itself to look forked" {
  for tunnel in tunnels_of(Label { ripeness: :pungent, number: each(1..=5) }) {
    for later in 15..tunnel.bites.size {
      here = place_of(tunnel.bites[later])
      expect tunnel.bites[..later - 14].all(bite => distance(place_of(bite), here) >= 260.0)
    }
  }
}

// Links and saved rounds hold only a label, so they'd be spoiled if its cheese changed.
test "a label gives the cheese that it always has" {
  tunnel = make(Label { ripeness: :mild, number: 1 }).tunnel(:ezra)
  expect tunnel.entrance == Hole { face: :top, u: -562, v: -73 }
  expect tunnel.exit == Hole { face: :back, u: 271, v: -271 }
}

// This takes the cheeses that a player meets first, and a spread of the rest.
fn fingerprint_some(ripeness: Ripeness) -> u32 {
  var sum: u32 = 0
  for number in List.filled_by(12, i => i + 1) + [255, 256, 1000, 2477, 4096, 6001, 8192, 9999] {
    sum = fingerprint(make(Label { ripeness, number }), earlier: sum)
  }

  sum
}

// If one of these changes, mend the generator and not the number.
test fingerprint_some {
  :mild    => 2_092_880_537
  :mature  => 2_657_870_258
  :pungent => 1_383_230_902
}

// Whose each oval is, in the order that the slice lists them.
fn owners(ripeness: Ripeness, cut: Cut) -> Text {
  cheese = make(Label { ripeness, number: 7 })
  ovals = Slice.of(cheese, cut).ovals
  ovals.map(oval => cheese.worm_nearest(nearest_point(oval.middle)).letter).join("")
}

// A saved mark holds only its oval's place in the slice, so that order has to last too.
test owners {
  :mild, Cut {}                                       => "BED"
  :mature, Cut { turn: 0, tilt: 0, position: 30 }     => "BAAE"
  :mature, Cut { turn: 90, tilt: 0, position: 65 }    => "BECEA"
  :pungent, Cut { turn: -40, tilt: 25, position: 55 } => "BACCADEA"
  :pungent, Cut { turn: 70, tilt: -90, position: 20 } => "AAEDD"
  // In these two, the order hangs on a tie for an oval's deepest bite.
  :pungent, Cut { turn: 0, tilt: 90, position: 33 }   => "BCDEB"
  :pungent, Cut { turn: 0, tilt: 0, position: 27 }    => "BDDEE"
}
