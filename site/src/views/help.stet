import widgets/dialog
import widgets/shortcuts
import ../state/keys
import ./primer { Primer }

pub view Help(on.close) {
  <dialog.Dialog aria-labelledby="help-title" class="help" on.close={on.close()}>
    <h2 id="help-title" tabindex="-1" autofocus>"How to play"</h2>
    <div class="columns">
      <Steps/>
      <div class="stack">
        <Primer/>
        <div class="wide-only">
          <shortcuts.Sheet commands={keys.listed}/>
          <p class="muted">
            "The keys A to E follow a worm, and 1 to 5 give it an exit. " "After Tap to pick, they pick a hole for a wire instead."
          </p>
        </div>
      </div>
    </div>
    <footer><button class="primary" on.click={on.close()}>"Got it"</button></footer>
  </dialog.Dialog>
}

view Steps() {
  <div class="stack">
    <p>
      "Each worm went in at a lettered hole and came out at a numbered one. "
      "Tunnels never fork, touch or come to a dead end."
    </p>
    <ol>
      <li>
        <strong>"Cut. "</strong>
        "Slide and tilt the knife, and cut a slice. You only get a few. "
        "Parallel slices are the easiest to follow, since each is traced over its neighbors."
      </li>
      <li>
        <strong>"Read. "</strong>
        "Point at an oval, and two needles in the frame show the ways that its tunnel could lean."
      </li>
      <li>
        <strong>"Follow. "</strong>
        "Choose a worm, and tap openings to thread them together. Tap again to undo. "
        "Threads are only your notes, and aren't scored."
      </li>
      <li>
        <strong>"Wire. "</strong>
        "Out of slices, and stuck? Pick a hole or an oval, and push a wire. "
        "It runs both ways along that tunnel, and finds the next openings. "
        "You're warned if your notes disagree. "
        "Each wire counts in your result and can't be taken back, and a wired solve is never your best."
      </li>
      <li>
        <strong>"Melt. "</strong>
        "Give every worm an exit, and melt the cheese to see the truth."
      </li>
    </ol>
    <p>
      "Want a second opinion? Share slices copies a link that gives a friend this cheese and your cuts, "
      "but none of your marks, pairs or wires."
    </p>
  </div>
}
