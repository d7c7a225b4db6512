import ./cheese { Worm }
import ./space { distance, place_of }

fn tunnels_of(label: Label) -> List<Tunnel> {
  cheese = make(label)
  Worm.all.map(worm => cheese.tunnel(worm))
}

test "a cheese has two holes on every face but the bottom, and no two tunnels come close" {
  tunnels = tunnels_of(Label { ripeness: each(Ripeness.all), number: each(1, 2, 3, 500, 9999) })
  faces = tunnels.flat_map(tunnel => [tunnel.entrance.face, tunnel.exit.face])
  expect Face.all.map(face => faces.count(it => it == face)) == [2, 2, 2, 2, 2, 0]
  for i, tunnel in tunnels {
    for theirs in tunnels[..i].flat_map(other => other.bites) {
      expect tunnel.bites.all(bite => distance(place_of(bite), place_of(theirs)) >= 260.0)
    }
  }
}

fn bites_in(label: Label) -> Int { tunnels_of(label).sum(tunnel => tunnel.bites.size) }

// A worm's way out varies in length by more than a leg, so this only holds on average.
test "riper cheeses have longer tunnels" {
  lengths = Ripeness.all.map(ripeness => {
    List.filled_by(8, i => bites_in(Label { ripeness, number: i + 1 })).sum()
  })

  expect lengths[0] < lengths[1] < lengths[2]
}

test "an exit's number gives nothing away" {
  exits = List.filled_by(100, i => make(Label { ripeness: :mild, number: i + 1 }).exit_of(:alfie))
  for exit in 1..=5 { expect 10 <= exits.count(it => it == exit) <= 30 }
}

test "a tunnel never comes back close enough to itself to look forked" {
  for tunnel in tunnels_of(Label { ripeness: :pungent, number: each(1..=5) }) {
    for later in 15..tunnel.bites.size {
      here = place_of(tunnel.bites[later])
      expect tunnel.bites[..later - 14].all(bite => distance(place_of(bite), here) >= 260.0)
    }
  }
}

// Links and saved rounds hold only a label, so they'd be spoiled if its cheese changed.
test "a label gives the cheese that it always has" {
  tunnel = make(Label { ripeness: :mild, number: 1 }).tunnel(:ezra)
  expect tunnel.entrance == Hole { face: :top, u: -562, v: -73 }
  expect tunnel.exit == Hole { face: :back, u: 271, v: -271 }
}
