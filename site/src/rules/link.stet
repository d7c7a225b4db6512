// The slices in a link, such as "80.90.0_68.90.0". Each is its Slide, Tilt and Turn.
import ./cut { Cut, Position, Tilt, Turn }
import ./label { Label }
import ./round { Round }

// How a link to this round's slices ends.
pub fn query_for(label: Label, round: Round) -> Text {
  "?cheese={label.code()}&slices={code_of(round.slices.map(slice => slice.cut))}"
}

fn code_of(cuts: [Cut]) -> Text { cuts.map(settings_of).join("_") }

fn settings_of(cut: Cut) -> Text { "{cut.position}.{cut.tilt}.{cut.turn}" }

// It's all or nothing, since leaving a slice out would change the numbers of those after it. So a
// link that no round could have made isn't read either.
pub fn read_cuts(code: Str, slice_limit: Size) -> List<Cut>? {
  var cuts = List<Cut>()
  if code.is_empty() { return cuts }
  for settings in code.split('_') {
    cut = try read_cut(settings)
    if cuts.size == slice_limit or cuts.any(earlier => earlier.is_same_plane(cut)) { return none }
    cuts.push(cut)
  }

  cuts
}

fn read_cut(settings: Str) -> Cut? {
  (slide, some(angles)) = settings.cut('.') else return none
  (tilt, some(turn)) = angles.cut('.') else return none
  Cut {
    position: try Position.of(try slide.to_int()),
    tilt: try Tilt.of(try tilt.to_int()),
    turn: try Turn.of(try turn.to_int()),
  }
}

// A link fits a round that has just its slices, or that can get them by cutting on.
pub type Fit = fits | other_slices | more_slices | melted

pub fn fit(cuts: [Cut], round: Round) -> Fit {
  for i in 0..min(cuts.size, round.slices.size) {
    if not round.slices[i].cut.is_same_slice(cuts[i]) { return :other_slices }
  }

  if round.slices.size > cuts.size { return :more_slices }
  if round.slices.size < cuts.size and round.is_melted { return :melted }
  :fits
}
