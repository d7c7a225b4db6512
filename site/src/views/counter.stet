// The dialog where the next cheese is chosen.
import widgets/dialog
import ../rules/diary { Record }
import ../rules/label { Label, Ripeness }
import ../state/address
import ../state/game

table description(ripeness: Ripeness) -> Str {
  :mild    => "Short tunnels, with a bend or two."
  :mature  => "Longer tunnels that wind round each other."
  :pungent => "A proper tangle. Every cut has to count."
}

fn summary(record: Record) -> Text {
  if record.melted == 0 { return "None melted yet" }
  var tally = "Solved {record.solved} of {record.melted}"
  if record.wired > 0 { tally += " ({record.wired} with wires)" }
  fewest = record.fewest_slices else return tally
  "{tally}, at best with {fewest.with_noun("slice")}"
}

pub view Counter(on.close) {
  fn choose(label: Label) {
    address.go_to(label)
    on.close()
  }

  unfinished = game.diary.unfinished(game.label)

  <dialog.Dialog aria-labelledby="counter-title" class="counter" on.close={on.close()}>
    <h2 id="counter-title">"Choose a cheese"</h2>
    <div class="choices">
      for ripeness in Ripeness.all {
        <Choice ripeness={ripeness} on.choose={choose(game.diary.fresh(ripeness, game.label))}/>
      }
    </div>
    if not unfinished.is_empty() {
      <p id="go-back" class="muted">"Or go back to"</p>
      <div class="unfinished" role="group" aria-labelledby="go-back">
        for label in unfinished key label.code() {
          <button class="small" on.click={choose(label)}>{label.title()}</button>
        }
      </div>
    }
    <footer><button on.click={on.close()}>"Keep this one"</button></footer>
  </dialog.Dialog>
}

view Choice(ripeness: Ripeness, on.choose) {
  <button class="plain choice" on.click={on.choose()}>
    <svg viewBox="0 0 60 60" aria-hidden="true">
      <rect width="60" height="60" rx="8"/>
      match ripeness {
        :mild => <path d="M0 20C34 16 24 44 60 40"/>
        :mature => <path d="M0 14H34C52 14 52 30 30 30S8 46 26 46H60"/>
        :pungent => <path d="M0 44C30 52 38 10 21 11S14 50 38 49 50 22 42 26 40 14 44 0"/>
      }
    </svg>
    <span class="words">
      <strong>"{ripeness.title} · {ripeness.slices} slices"</strong>
      <span>{description(ripeness)}</span>
      <span class="record muted">{summary(game.diary.record(ripeness))}</span>
    </span>
  </button>
}
