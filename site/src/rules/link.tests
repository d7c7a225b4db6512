import ./samples { five_shafts, level_cuts }

const slanted: List<Cut> = [
  Cut { position: 40, tilt: -45, turn: 30 },
  Cut { position: 95, tilt: 0, turn: -90 },
]

expect code_of(level_cuts([80, 68])) == "80.90.0_68.90.0"
expect code_of(slanted) == "40.-45.30_95.0.-90"
expect read_cuts("40.-45.30_95.0.-90", 5) == slanted
expect read_cuts("", 5) == List<Cut>()

test "any round's cuts read back" (tried: List<Cut>) {
  var round = Round(five_shafts(), 6)
  for cut in tried { round.slice(cut) }
  cuts = round.slices.map(slice => slice.cut)
  expect read_cuts(code_of(cuts), 6) == cuts
}

test "a number that's missing, extra, not whole or beyond its slider spoils every slice" {
  bad = each(
    each("68.90", "68", "68..0", ".90.0", "68.90.", "68.90.0_", "_68.90.0"),
    each("68.90.0.0", "68.90.0."),
    each("top", "68.5.90.0", "68,5.90.0", "1e1.90.0", "68. 90.0", "68.-.0", "٦٨.90.0"),
    each("4.90.0", "96.90.0", "50.91.0", "50.-91.0", "50.0.91", "50.0.-91", "50.90.91"),
    "18446744073709551666.90.0",
  )

  for code in [bad, "80.90.0_{bad}", "{bad}_80.90.0"] { expect read_cuts(code, 6) is none }
}

test "a link can't have more slices than its cheese allows" {
  six = code_of(level_cuts([5, 20, 40, 60, 80, 95]))
  expect read_cuts(six, 6)?.size == 6 and read_cuts(six, 5) is none
}

test "a link can't have one plane twice, however it's written" {
  expect read_cuts("80.90.0_50.0.0_{each("80.90.0", "80.90.30", "20.-90.0")}", 6) is none
}
