// The controls that push a wire, which take the place of the spent knife's.
import icons { Icon }
import ../state/game
import ../state/wiring

live chosen_index = game.round.wires.find_where(wire => game.wire == wire)

fn push() {
  game.push_wire()
  if @chosen_index is some(index) { Window.focus("wire-{index}") }
}

// Enter would press a button again and again while it's held.
fn ignore_repeat(event: KeyEvent) {
  if event.repeat and event.key is "Enter" | " " { event.prevent_default() }
}

pub view Wires() {
  <section class="panel wires" aria-labelledby="wires-title">
    <div class="tools" on.keydown={ignore_repeat(event)}>
      <header>
        <h2 id="wires-title">"Push a wire"</h2>
        <p class="spent muted" role="status">
          "No slices left, {game.round.wires.size.with_noun("wire")} used"
        </p>
      </header>
      <Picker/>
      <button class="primary" disabled={not game.can_push} on.click={push()}>
        <Icon name={icons.cable}/>"Push the wire"
      </button>
    </div>
    if game.round.wires.is_empty() {
      <p class="offer muted">
        "Stuck? A wire runs along a tunnel to the next openings. "
        "Each one goes on your record, and can't be taken back."
      </p>
    }
    <WireList/>
  </section>
}

view Picker() {
  openings = game.round.openings()

  <button class="toggle" aria-pressed={wiring.is_picking} on.click={wiring.toggle_picking()}>
    <Icon name={icons.pointer}/>"Tap to pick"
  </button>
  <select
    aria-label="Opening to wire"
    value={wiring.picked.map(opening => opening.title()) else ""}
    on.change={wiring.pick(openings.first_where(opening => opening.title() == value), game.round)}
  >
    <option value="">"Pick an opening"</option>
    for title in openings.map(opening => opening.title()) { <option value={title}>{title}</option> }
  </select>
}

// The list as it's shown after the melt.
pub view UsedWires() {
  if game.round.wires.is_empty() { return }
  <div class="used">
    <h3>"Wires"</h3>
    <WireList/>
  </div>
}

view WireList() {
  task show_chosen {
    restart on @chosen_index

    if @chosen_index is some(index) { Window.scroll_into_view("wire-{index}") }
  }

  if game.round.wires.is_empty() { return }
  <ol class="pushed" aria-label="Wires" on.keydown={ignore_repeat(event)}>
    for i, wire in game.round.wires key i {
      <li>
        <button
          id="wire-{i}"
          class="plain"
          aria-pressed={game.wire == wire}
          on.click={wiring.toggle_chosen(wire, game.round)}
        >
          {wire.sentence()}
        </button>
      </li>
    }
  </ol>
}
