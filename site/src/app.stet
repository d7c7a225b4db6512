import widgets/toasts
import ./state/game
import ./views/bench { Bench }
import ./views/pairs { Pairs }
import ./views/plate { Plate }
import ./views/stage { Stage }
import ./views/verdict { Verdict }

view Page() {
  <main class="game dark">
    <header><h1>"Worms in the Cheese"</h1></header>
    <Stage/>
    if game.round.is_melted { <Verdict/> } else { <Bench/> }
    <div class="sidebar">
      <Plate/>
      <Pairs/>
    </div>
    <toasts.ToastList/>
  </main>
}
