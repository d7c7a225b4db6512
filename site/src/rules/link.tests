import ./samples { five_shafts, level_cuts }
import ./slice { Slice }

const slanted: List<Cut> = [
  Cut { position: 40, tilt: -45, turn: 30 },
  Cut { position: 95, tilt: 0, turn: -90 },
]

expect code_of(level_cuts([80, 68])) == "80.90.0_68.90.0"
expect code_of(slanted) == "40.-45.30_95.0.-90"
expect read_cuts("40.-45.30_95.0.-90", 5) == slanted
expect read_cuts("", 5) == List<Cut>()

test "any round's cuts read back" (tried: List<Cut>) {
  var round = Round(five_shafts(), 6)
  for cut in tried { round.slice(cut) }
  cuts = round.slices.map(slice => slice.cut)
  expect read_cuts(code_of(cuts), 6) == cuts
}

test "a number that's missing, extra, not whole or beyond its slider spoils every slice" {
  bad = each(
    each("68.90", "68", "68..0", ".90.0", "68.90.", "68.90.0_", "_68.90.0"),
    each("68.90.0.0", "68.90.0."),
    each("top", "68.5.90.0", "68,5.90.0", "1e1.90.0", "68. 90.0", "68.-.0", "٦٨.90.0"),
    each("4.90.0", "96.90.0", "50.91.0", "50.-91.0", "50.0.91", "50.0.-91", "50.90.91"),
    "18446744073709551666.90.0",
  )

  for code in [bad, "80.90.0_{bad}", "{bad}_80.90.0"] { expect read_cuts(code, 6) is none }
}

test "a link can't have more slices than its cheese allows" {
  six = code_of(level_cuts([5, 20, 40, 60, 80, 95]))
  expect read_cuts(six, 6)?.size == 6 and read_cuts(six, 5) is none
}

test "a link can't have one plane twice, however it's written" {
  expect read_cuts("80.90.0_50.0.0_{each("80.90.0", "80.90.30", "20.-90.0")}", 6) is none
}

test "a link fits only a round whose slices are its first ones, the same way up" {
  var round = Round(five_shafts(), 6)
  for cut in [Cut { position: 80 }, slanted[0]] { round.slice(cut) }
  (code, expected) = each(
    ("80.90.0_40.-45.30", Fit.fits),
    ("80.90.0_40.-45.30_20.90.0", Fit.fits),
    ("80.90.55_40.-45.30", Fit.fits),
    ("80.90.0", Fit.more_slices),
    ("40.-45.30", Fit.other_slices),
    ("40.-45.30_80.90.0", Fit.other_slices),
    ("80.90.0_40.-45.31_20.90.0", Fit.other_slices),
    ("80.90.0_41.-45.30", Fit.other_slices),
    ("80.90.0_40.45.30", Fit.other_slices),
    ("20.-90.0_40.-45.30", Fit.other_slices),
  )

  expect fit(read_cuts(code, 6) else panic("it's a link"), round) == expected
}

test "a level slice is the same whatever Turn was left at" (position: Position, turn: Turn) {
  cut = Cut { position, tilt: each(90, -90) }
  turned = Cut { ..cut, turn }
  expect cut.is_same_slice(turned)
  expect Slice.of(five_shafts(), cut).ovals == Slice.of(five_shafts(), turned).ovals
}
