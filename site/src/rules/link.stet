// How a link ends, as in "?cheese=mild-7&slices=80.90.0_68.90.0". Each slice is its Slide, Tilt and
// Turn.
import ./cut { Cut, Position, Tilt, Turn }
import ./label { Label }
import ./round { Round }

// A plain link only names its cheese.
pub fn plain_query(label: Label) -> Href { "?cheese={label.code()}" }

// How a link to this round's slices ends.
pub fn query_for(label: Label, round: Round) -> Text {
  "{plain_query(label)}&slices={code_of(round.slices.map(slice => slice.cut))}"
}

// So a link tells nothing of marks, pairs, wires, the melt or the tunnels.
pub proof fn a_link_tells_only_its_cuts(label: Label, one: Round, other: Round) {
  require one.slices.map(slice => slice.cut) == other.slices.map(slice => slice.cut)
  claim query_for(label, one) == query_for(label, other)
}

fn code_of(cuts: [Cut]) -> Text { cuts.map(settings_of).join("_") }

fn settings_of(cut: Cut) -> Text { "{cut.position}.{cut.tilt}.{cut.turn}" }

// It's all or nothing, since leaving a slice out would change the numbers of those after it. So a
// link that no round could have made isn't read either.
pub fn read_cuts(code: Str, slice_limit: Size) -> List<Cut>? {
  claim if result is some(cuts) { can_be_cut(cuts, slice_limit) and spells(code, cuts) }
  claim every sent: List<Cut> {
    if can_be_cut(sent, slice_limit) and spells(code, sent) { result == sent }
  }

  var cuts = List<Cut>()
  if code.is_empty() { return cuts }
  parts = code.split('_').list()
  if parts.size > slice_limit { return none }
  for done, settings in parts {
    invariant cuts.size == done and can_be_cut(cuts, slice_limit)
    invariant every i in 0..done { read_cut(parts[i]) == cuts[i] }

    cut = try read_cut(settings)
    if cuts.any(earlier => earlier.is_same_plane(cut)) { return none }
    cuts.push(cut)
  }

  cuts
}

// The code has a part for each of these cuts, and no other.
spec fn spells(code: Str, cuts: [Cut]) -> Bool {
  if code.is_empty() { return cuts.is_empty() }
  parts = code.split('_').list()
  parts.size == cuts.size and every i, cut in cuts { read_cut(parts[i]) == cut }
}

pub spec fn can_be_cut(cuts: [Cut], slice_limit: Size) -> Bool {
  cuts.size <= slice_limit and every later in 0..cuts.size {
    every earlier in 0..later { not cuts[earlier].is_same_plane(cuts[later]) }
  }
}

// The next two together say that any round's link reads back as its cuts.
pub proof fn a_round_can_be_cut(round: Round) {
  claim can_be_cut(round.slices.map(slice => slice.cut), round.slice_limit)
}

pub proof fn a_link_reads_back(cuts: List<Cut>, slice_limit: Size) {
  require can_be_cut(cuts, slice_limit)
  claim if code_of(cuts).split('_').list() returns _ {
    read_cuts(code_of(cuts), slice_limit) == cuts
  }

  if cuts.size > 0 { a_code_splits(cuts) }
  prove every cut in cuts { read_cut(settings_of(cut)) == cut } by { a_cut_reads_back(cut) }
  prove spells(code_of(cuts), cuts)
}

proof fn a_cut_reads_back(cut: Cut) {
  claim read_cut(settings_of(cut)) == cut
  claim not settings_of(cut).has('_')

  spec slide = signed_decimal(cut.position)
  spec tilt = signed_decimal(cut.tilt)
  spec turn = signed_decimal(cut.turn)
  prove settings_of(cut).bytes == slide + ['.'] + (tilt + ['.'] + turn)
}

proof fn a_code_splits(cuts: [Cut]) {
  require cuts.size > 0
  claim not code_of(cuts).is_empty()
  claim code_of(cuts).bytes.parts('_') == cuts.map(cut => settings_of(cut).bytes)

  (earlier, last) = (cuts[..cuts.size - 1], cuts[cuts.size - 1])
  a_cut_reads_back(last)
  parts_join(code_of(earlier), '_', settings_of(last))
  if cuts.size > 1 {
    a_code_splits(earlier)
    prove code_of(cuts).bytes == code_of(earlier).bytes + ['_'] + settings_of(last).bytes
  }
}

fn read_cut(settings: Str) -> Cut? {
  (slide, some(angles)) = settings.cut('.') else return none
  (tilt, some(turn)) = angles.cut('.') else return none
  Cut {
    position: try Position.of(try slide.to_int()),
    tilt: try Tilt.of(try tilt.to_int()),
    turn: try Turn.of(try turn.to_int()),
  }
}

// A link fits a round that has just its slices, or that can get them by cutting on.
pub type Fit = fits | other_slices | more_slices | melted

pub fn fit(cuts: [Cut], round: Round) -> Fit {
  spec is_start = round.slices.size <= cuts.size
    and every i, slice in round.slices { slice.cut.is_same_slice(cuts[i]) }
  claim (result == :fits) == (is_start and (round.slices.size == cuts.size or not round.is_melted))

  for i in 0..min(cuts.size, round.slices.size) {
    if not round.slices[i].cut.is_same_slice(cuts[i]) { return :other_slices }
  }

  if round.slices.size > cuts.size { return :more_slices }
  if round.slices.size < cuts.size and round.is_melted { return :melted }
  :fits
}
