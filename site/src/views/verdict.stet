// How the round went. This takes the place of the knife's controls.
import ../rules/cheese { worm_count }
import ../state/game

// Nobody can get exactly four, since the fifth worm would have only the right exit left.
table headline(score: Int) -> Str {
  0      => "They all wriggled away."
  1 or 2 => "Slippery customers."
  3      => "So close!"
  else   => "Caught, every one!"
}

pub view Verdict() {
  score = game.round.score()

  <section class="panel verdict" aria-label="Result">
    <div role="status">
      if not game.is_revealed {
        <h2>"Melting…"</h2>
      } else {
        <h2>{headline(score)}</h2>
        <p>
          "You traced {score} of {worm_count} worms with {game.round.slices.size.with_noun("slice")}."
        </p>
      }
    </div>
  </section>
}
