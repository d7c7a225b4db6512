// Worms in the Cheese. rules/ is the game itself, state/ is what the page knows, draw/ paints the
// canvases, and views/ has the controls.
import icons { Icon }
import widgets/toasts
import ./state/game
import ./views/bench { Bench }
import ./views/counter { Counter }
import ./views/pairs { Pairs }
import ./views/plate { Plate }
import ./views/stage { Stage }
import ./views/verdict { Verdict }

var is_choosing = false

view Page() {
  <main class="game dark">
    <Header/>
    <Stage/>
    if game.round.is_melted { <Verdict/> } else { <Bench/> }
    <div class="sidebar">
      <Plate/>
      <Pairs/>
    </div>
    if @is_choosing { <Counter on.close={@is_choosing = false}/> }
    <toasts.ToastList/>
  </main>
}

view Header() {
  <header>
    <hgroup>
      <h1>"Worms in the Cheese"</h1>
      <p>"Five worms went in at A to E. Which came out where?"</p>
      <p class="label">{game.label.title()}</p>
    </hgroup>
    <div class="actions">
      <button on.click={@is_choosing = true}>
        <Icon name={icons.box}/><span>"New cheese"</span>
      </button>
    </div>
  </header>
}
