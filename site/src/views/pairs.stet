// The panel where each worm is given an exit.
import icons { Icon }
import ../rules/cheese { Exit, Worm, worm_count }
import ../rules/clash { clashes }
import ../state/game
import ../state/study
import ../state/taps

fn warning(worms: [Worm]) -> Text {
  names = worms.map(worm => worm.title)
  "Wires put {names[..names.size - 1].join(", ")} and {names[names.size - 1]} in one tunnel."
}

pub view Pairs() {
  unpaired = game.round.pairing.unpaired().size

  <section class="panel" aria-labelledby="pairs-title">
    <header>
      <h2 id="pairs-title">"Pair the holes"</h2>
      <p class="tally muted">"{worm_count - unpaired} of {worm_count} paired"</p>
      <Warnings/>
    </header>
    <ul>
      for worm in Worm.all { <Row worm={worm}/> }
    </ul>
    if not game.round.is_melted {
      <button
        class="melt"
        class.primary={unpaired == 0}
        disabled={unpaired > 0}
        on.click={game.melt()}
      >
        <Icon name={icons.flame}/>"Melt the cheese"
      </button>
    }
  </section>
}

view Warnings() {
  <div class="warnings" role="status">
    for sentence in Set.of(clashes(game.round).map(warning)).keys() {
      <p><Icon name={icons.triangle_alert}/>{sentence}</p>
    }
  </div>
}

view Row(worm: Worm) {
  <li class="worm-{worm.name}" class.chosen={study.worm == worm}>
    <button
      class="plain name"
      aria-label={worm.title}
      aria-pressed={study.worm == worm}
      on.click={taps.toggle_worm(worm)}
    >
      <span class="letter">{worm.letter}</span>
      {worm.title}
      <small>{game.round.entrance_hole(worm).face.name}</small>
    </button>
    if game.is_revealed {
      <Outcome worm={worm}/>
    } else {
      for exit in 1..=worm_count { <ExitButton worm={worm} exit={exit}/> }
    }
  </li>
}

view ExitButton(worm: Worm, exit: Exit) {
  owner = game.round.pairing.worm_leaving(exit)

  <button
    class="plain exit"
    class.taken={owner is not none and owner != worm}
    aria-label="{worm.title} to exit {exit}"
    aria-pressed={owner == worm}
    disabled={game.round.is_melted}
    on.click={game.toggle_pair(worm, exit)}
  >
    "{exit}"
  </button>
}

view Outcome(worm: Worm) {
  guess = game.round.pairing.exit_of(worm) else return
  truth = game.round.true_exit(worm) else return

  if game.round.is_right(worm) {
    <span class="outcome right">"Exit {truth}" <Icon name={icons.check}/></span>
  } else {
    <span class="outcome wrong">"Exit {truth}, not {guess}" <Icon name={icons.x}/></span>
  }
}
