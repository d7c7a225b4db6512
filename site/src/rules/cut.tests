expect Cut { turn: 40 }.is_same_plane(Cut {})
expect Cut { tilt: -90, position: 30 }.is_same_plane(Cut { position: 70 })

expect Cut { turn: -90, tilt: 0, position: 30 }.is_same_plane(Cut {
  turn: 90,
  tilt: 0,
  position: 70,
})

expect not Cut { position: 51 }.is_same_plane(Cut {})
expect not Cut { tilt: 89 }.is_same_plane(Cut {})

test "every cut goes through the cube" (cut: Cut) {
  corners = cut.plane().section()
  expect corners.size >= 3
  for corner in corners {
    expect corner.max_abs_component().is_near(half, 0.001)
    expect cut.plane().height_of(corner).is_near(0.0, 0.001)
  }
}

test "a cut can face a player who is anywhere" (turn: i16, tilt: Tilt) {
  normal = Cut {}.facing(F64(turn), F64(tilt)).plane().normal
  expect normal.cross(Bearing.of(F64(turn), F64(tilt)).toward).length() < 0.0001
}

expect Cut { turn: 40 }.bearing() == Cut {}.bearing()

// One setting for each plane, worked out in whole numbers.
fn plainest(cut: Cut) -> Cut {
  if cut.tilt == 90 { return Cut { position: cut.position } }
  if cut.tilt == -90 { return Cut { position: 100 - cut.position } }
  if cut.turn == -90 {
    return Cut { turn: 90, tilt: -cut.tilt, position: 100 - cut.position }
  }

  cut
}

// A Round's claims take `is_same_plane` on trust. Planes are closest together near a level cut.
test "two cuts are one plane just when their plainest settings agree" {
  var cuts = List<Cut>()
  for turn in [-90, -89, 0, 1, 89, 90] {
    for tilt in [-90, -89, -1, 0, 1, 89, 90] {
      for position in [49, 50, 51] { cuts.push(Cut { turn, tilt, position }) }
    }
  }

  for one in cuts {
    for other in cuts {
      expect one.is_same_plane(other) == (plainest(one) == plainest(other))
    }
  }
}
