// The round that's being played, kept in step with what this tab and the others have saved.
import ../rules/change { Change }
import ../rules/label { Label }
import ../rules/serving { Move, Serving }
import ./address
import ./saving { saved_rounds }
import ./study
import ./wiring

live saved = saved_rounds(on.outside_change: refresh())
pub live diary = @saved.diary

var serving = Serving.open(address.named_cheese() else @diary.latest(), @diary)
pub live label = @serving.label
pub live round = @serving.round

pub fn take_up(next: Label) {
  if next != @label { @serving = Serving.open(next, @diary) }
}

// Makes a move and saves it. Returns false if the move changed nothing.
pub fn play(move: Move) -> ignorable Bool {
  refresh()
  if not @serving.play(move) { return false }
  @saved.save(Change { from: @diary.entry_for(@label), to: @serving.entry() })

  // Saving reads the storage again, so the move may have given way to another tab's just now.
  catch_up()
  true
}

// A tab that was frozen may not have heard of another's moves.
pub fn refresh() {
  @saved.read_again()
  catch_up()
}

// Another tab may have made a move in this round.
fn catch_up() {
  cuts = @serving.entry().cuts
  if not @serving.catch_up(@diary) { return }

  // With other slices, an opening's name would mean another oval.
  if @serving.entry().cuts != cuts or @round.is_melted { wiring.start_over() }
  study.show(if study.shown < @round.slices.size { study.shown } else { 0 })
}
