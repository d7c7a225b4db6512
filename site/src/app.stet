import widgets/toasts
import ./views/bench { Bench }
import ./views/pairs { Pairs }
import ./views/plate { Plate }
import ./views/stage { Stage }

view Page() {
  <main class="game dark">
    <header><h1>"Worms in the Cheese"</h1></header>
    <Stage/>
    <Bench/>
    <div class="sidebar">
      <Plate/>
      <Pairs/>
    </div>
    <toasts.ToastList/>
  </main>
}
