// The large canvas, where the cheese is turned and the knife is dragged.
import browser
import vectors { vec2 }
import extra/gestures
import ../draw/knife
import ../draw/painter { Painter, size_of }
import ../draw/scene
import ../rules/cut { Cut }
import ../rules/outline { Spot }
import ../state/effects
import ../state/game
import ../state/viewpoint

// A pointer has hold of the knife's grip. This is where they both were when it took hold.
data Hold { pointer: Int, start: Spot, cut: Cut }

var size = vec2(0.0, 0.0)
var pointers = gestures.Pointers()
var hold: Hold? = none

live lens = viewpoint.camera.lens(@size)

fn is_on_grip(spot: Spot) -> Bool {
  game.has_knife and (knife.grip(game.knife, @lens) - spot).length() <= knife.grip_radius + 6.0
}

fn press(event: PointerEvent) {
  if event.button != 0 or @hold is not none { return }
  spot = vec2(event.x, event.y)
  if @pointers.count() == 0 and is_on_grip(spot) {
    @hold = Hold { pointer: event.id, start: spot, cut: game.knife }
  } else {
    @pointers.press(event)
  }
}

fn move(event: PointerEvent) {
  spot = vec2(event.x, event.y)
  if @hold is some(hold) and hold.pointer == event.id {
    game.place_knife(knife.dragged(hold.cut, spot - hold.start, @lens))
  } else if @pointers.move(event) is some(motion) {
    viewpoint.follow(motion)
  }
}

fn lift(event: PointerEvent) {
  if @hold?.pointer == event.id { @hold = none }
  @pointers.lift(event)
}

fn cancel(event: PointerEvent) {
  if @hold?.pointer == event.id { @hold = none }
  @pointers.cancel(event)
}

fn press_key(event: KeyEvent) {
  // An arrow moves by a tenth of this size, which turns the cheese by 15 degrees.
  motion = gestures.key(event, 375.0, 375.0) else return
  event.prevent_default()
  viewpoint.follow(motion)
}

pub view Stage() {
  task paint {
    restart on @lens, game.round, game.look

    await next_draw()
    painter = Painter.begin(document.element("canvas#stage"), @size, @lens) else return
    scene.draw(painter, game.round, game.look)
  }

  <div class="stage">
    <canvas
      id="stage"
      role="img"
      tabindex="0"
      aria-label="The cheese. Drag it or use the arrow keys to turn it."
      on.mount={ResizeObserver(_ => @size = size_of(element)).observe(element)}
      on.pointerdown={press(event)}
      on.pointermove={move(event)}
      on.pointerup={lift(event)}
      on.pointercancel={cancel(event)}
      on.wheel.prevent={viewpoint.follow(gestures.wheel(event, always_zooms: true))}
      on.keydown={press_key(event)}
    ></canvas>
    <div class="segmented" role="group" aria-label="How the cheese is shown">
      <button class="small" aria-pressed={effects.is_solid} on.click={effects.make_solid(true)}>
        "Solid"
      </button>
      <button
        class="small"
        aria-pressed={not effects.is_solid}
        on.click={effects.make_solid(false)}
      >
        "Frame"
      </button>
    </div>
    <p class="hint">"Drag to turn"</p>
  </div>
}
