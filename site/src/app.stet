// Worms in the Cheese. rules/ is the game itself, state/ is what the page knows, draw/ paints the
// canvases, and views/ has the controls.
import icons { Icon }
import widgets/toasts
import ./rules/cheese { Cheese }
import ./rules/round { Round }
import ./rules/serving { Serving }
import ./state/copying { BrowserCopier, Copier }
import ./state/game
import ./state/keys
import ./state/links  // Its task starts with the page.
import ./views/bench { Bench }
import ./views/counter { Counter }
import ./views/help { Help }
import ./views/pairs { Pairs }
import ./views/plate { Plate }
import ./views/share { Share }
import ./views/stage { Stage }
import ./views/verdict { Verdict }
import ./views/wires { Wires }

// The page as a whole learns of a cheese only its holes, the slices that have been cut and what
// wires have found. Each `true_` method is proved to give nothing until the cheese has melted.
claim never uses Cheese.exit_of except [Round.exit_hole, Round.push_wires, Round.true_exit]

claim never uses Cheese.tunnel except [
  Round.entrance_hole,
  Round.exit_hole,
  Round.slice,
  Round.push_wires,
  Round.true_tunnel,
  Round.true_worm,
]

// Nor can it peek through a helper that cuts, wires or melts a copy of the round.
claim never uses Round.slice except [Serving.open, Serving.catch_up, Serving.play]
claim never uses Round.push_wires except [Serving.open, Serving.catch_up, Serving.play]
claim never uses Round.melt except [Serving.open, Serving.catch_up, Serving.play]

with Copier = BrowserCopier {}

type Overlay = nothing | counter | help

var overlay = Overlay.nothing

view Page() {
  <main class="game dark" class.large-plate={plate.is_large} on.keydown={keys.press(event)}>
    <Header/>
    <Stage/>
    if game.round.is_melted { <Verdict/> } else if game.has_knife { <Bench/> } else { <Wires/> }
    <div class="sidebar">
      <Plate/>
      <Pairs/>
    </div>
    if @overlay == :counter { <Counter on.close={@overlay = :nothing}/> }
    if @overlay == :help { <Help on.close={@overlay = :nothing}/> }
    <toasts.ToastList/>
  </main>
}

view Header() {
  <header>
    <hgroup>
      <h1>"Worms in the Cheese"</h1>
      <p>"Five worms went in at A to E. Which came out where?"</p>
      <p class="label">{game.label.title()}</p>
    </hgroup>
    <div class="actions">
      <button class="ghost" on.click={@overlay = :help}>
        <Icon name={icons.circle_question_mark}/><span>"How to play"</span>
      </button>
      <button on.click={@overlay = :counter}>
        <Icon name={icons.box}/><span>"New cheese"</span>
      </button>
      <Share/>
    </div>
  </header>
}
