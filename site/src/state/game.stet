// The round that's being played, and what the player has in hand.
import router
import widgets/toasts
import ../draw/camera { Camera }
import ../draw/look { Look }
import ../rules/change { Change }
import ../rules/cheese { Exit, Worm }
import ../rules/cut { Cut }
import ../rules/label { Label }
import ../rules/link
import ../rules/round { OvalId }
import ../rules/serving { Move, Serving }
import ../rules/wire { Wire }
import ./effects
import ./saving { saved_rounds }
import ./study
import ./viewpoint
import ./wiring

live saved = saved_rounds(on.outside_change: refresh())
pub live diary = @saved.diary

var in_hand = Serving.open(label_in_address() else @diary.latest(), @diary)
pub live label = @in_hand.label
pub live round = @in_hand.round

pub var knife = Cut {}

pub live can_push = wiring.picked is some(from) and @round.wire_from(from) is none

// The wire that's chosen in the list.
pub live wire: Wire? = if wiring.chosen_start is some(from) { @round.wire_from(from) } else { none }

pub live has_knife = @round.slices_left() > 0 and not @round.is_melted

pub live is_revealed = @look.melt == 1.0

// After the melt, the only thing to see besides the worms is a slice.
pub live can_see_through = not @round.is_melted or (@is_revealed and not @round.slices.is_empty())

pub live look = Look {
  knife: if @has_knife { @knife } else { none },
  shown: study.shown,
  pointed: study.pointed,
  worm: study.worm,
  wire: @wire,
  picked: wiring.picked,
  is_nearby_only: study.is_nearby_only,
  solidity: effects.solidity,
  sweep: effects.sweep,
  melt: if @round.is_melted { effects.melt } else { 0.0 },
}

fn label_in_address() -> Label? { Label.parse(try router.query("cheese")) }

// The address always names the cheese, so it can be shared, and Back returns to the one before.
task follow_address {
  restart on router.url

  slices = router.query("slices")
  if label_in_address() is some(named) {
    open(named, slices else "")
    if slices is none { return }
  } else if router.query("cheese") is not none or (slices else "") != "" {
    toasts.show("That link doesn't name a cheese, so here's {@label.title()}.")
  }

  router.replace("?cheese={@label.code()}")
}

pub fn go_to(next: Label) { router.push("?cheese={next.code()}") }

fn open(next: Label, slices: Str) {
  if next != @label { @in_hand = Serving.open(next, @diary) }
  if not slices.is_empty() { follow_link(slices) }

  @knife = Cut {}
  study.start_over()
  wiring.start_over()
  effects.start_over(@round.slices.is_empty() or @round.is_melted)
  viewpoint.start_over()
}

fn follow_link(slices: Str) {
  cuts = link.read_cuts(slices, @round.slice_limit)
    else return warn("That link's slices couldn't be read.")

  play(:follow_link(cuts))
  match link.fit(cuts, @round) {
    :fits => {}
    :more_slices => toasts.show("You have that link's slices already, and your later ones too.")
    :other_slices => warn("You've cut this cheese differently, so that link's slices weren't used.")
    :melted => warn("You've melted this cheese already, so that link's slices weren't used.")
  }
}

// It stays up for longer than most, since the player has only just arrived.
fn warn(text: Str) { toasts.show(text, kind: :warning, duration: 15s) }

// Makes a move and saves it. Returns false if the move changed nothing.
fn play(move: Move) -> ignorable Bool {
  refresh()
  if not @in_hand.play(move) { return false }
  @saved.save(Change { from: @diary.entry_for(@label), to: @in_hand.entry() })
  catch_up()
  true
}

// A tab that was frozen may not have heard of another's moves.
fn refresh() {
  @saved.read_again()
  catch_up()
}

// Another tab may have made a move in this round.
fn catch_up() {
  cuts = @in_hand.entry().cuts
  if not @in_hand.catch_up(@diary) { return }

  // With other slices, an opening's name would mean another oval.
  if @in_hand.entry().cuts != cuts or @round.is_melted { wiring.start_over() }
  study.show(if study.shown < @round.slices.size { study.shown } else { 0 })
}

pub fn place_knife(cut: Cut) { @knife = cut }

pub fn slice() {
  if not play(:slice(@knife)) { return }
  study.show(@round.slices.size - 1)
  effects.make_solid(false)
  effects.sweep_knife()
}

pub fn toggle_pair(chosen: Worm, exit: Exit) { play(:pair(chosen, exit)) }

pub fn toggle_mark(id: OvalId, chosen: Worm) { play(:mark(id, chosen)) }

pub fn push_wire() {
  refresh()
  from = wiring.picked else return
  play(:wire(from))
  wiring.stop_picking()
  if @round.wire_from(from) is some(pushed) { wiring.choose(pushed, @round) }
}

pub fn melt() {
  if not play(:melt) { return }
  study.follow(none)
  wiring.start_over()
  effects.heat()
  viewpoint.glide_to(Camera { turn: viewpoint.camera.turn + 50.0 }, duration: 5500ms)
}
