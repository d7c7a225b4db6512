// How the round went. This takes the place of the knife's controls.
import browser
import icons { Icon }
import ../rules/cheese { worm_count }
import ../state/address
import ../state/copying { copy_and_tell }
import ../state/game
import ./wires { UsedWires }

// Nobody can get exactly four, since the fifth worm would have only the right exit left.
table headline(score: Int) -> Str {
  0      => "They all wriggled away."
  1 or 2 => "Slippery customers."
  3      => "So close!"
  else   => "Caught, every one!"
}

fn feat(score: Size) -> Text {
  var cost = game.round.slices.size.with_noun("slice")
  if not game.round.wires.is_empty() { cost += " and {game.round.wires.size.with_noun("wire")}" }
  "traced {score} of {worm_count} worms with {cost}."
}

action copy_challenge(score: Size) {
  skip if running

  challenge = "Worms in the Cheese, {game.label.title()}: I {feat(score)} {window.location.href}"
  await copy_and_tell(
    challenge,
    "Copied your score, and a link to this cheese.",
    "This browser wouldn't copy it. Send the page's address instead.",
  )
}

pub view Verdict() {
  score = game.round.score() else return

  <section class="panel verdict" class.wired={not game.round.wires.is_empty()} aria-label="Result">
    <div class="result">
      <div role="status">
        <h2>
          if game.is_revealed { {headline(score)} } else { "Melting…" }
        </h2>
        if game.is_revealed { <p>"You {feat(score)}"</p> }
      </div>
      if game.is_revealed {
        <div class="row">
          <button
            class="primary"
            on.click={address.go_to(game.diary.fresh(game.label.ripeness, game.label))}
          >
            "Next cheese"
          </button>
          <button on.click={copy_challenge(score)}>
            <Icon name={icons.link}/>"Challenge a friend"
          </button>
        </div>
      }
    </div>
    <UsedWires/>
  </section>
}
