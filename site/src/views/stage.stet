// The large canvas, where the cheese is turned and the knife is dragged.
import browser
import icons { Icon }
import vectors { vec2 }
import extra/gestures
import ../draw/knife
import ../draw/painter { Painter, size_of }
import ../draw/scene
import ../draw/picking { Target }
import ../rules/cut { Cut }
import ../rules/outline { Spot }
import ../state/effects
import ../state/game
import ../state/study
import ../state/taps
import ../state/viewpoint
import ../state/wiring

// A pointer has hold of the knife's grip. This is where they both were when it took hold.
data Hold { pointer: Int, start: Spot, cut: Cut }

var size = vec2(0.0, 0.0)
var pointers = gestures.Pointers()
var hold: Hold? = none
var hovered = Target.nothing

live lens = viewpoint.camera.lens(@size)

fn target_at(spot: Spot) -> Target { picking.target_at(spot, @lens, game.round, game.look) }

fn hover(target: Target) {
  @hovered = target
  study.point_at(if target is :opening(:oval(id)) { id } else { none })
}

fn tap(target: Target) {
  if target is :opening(tapped) { taps.tap(tapped) }
  hover(target)
}

fn press(event: PointerEvent) {
  if event.button != 0 or @hold is not none { return }
  spot = vec2(event.x, event.y)
  if @pointers.count() == 0 and target_at(spot) == :grip {
    @hold = Hold { pointer: event.id, start: spot, cut: game.knife }
  } else {
    @pointers.press(event)
  }
}

fn move(event: PointerEvent) {
  spot = vec2(event.x, event.y)
  if @hold is some(hold) and hold.pointer == event.id {
    game.place_knife(knife.dragged(hold.cut, spot - hold.start, @lens))
  } else if @pointers.move(event) is some(motion) {
    viewpoint.follow(motion)
  } else if @pointers.count() == 0 {
    hover(target_at(spot))
  }
}

fn lift(event: PointerEvent) {
  if @hold?.pointer == event.id { @hold = none }
  if @pointers.lift(event) { tap(target_at(vec2(event.x, event.y))) }
}

fn cancel(event: PointerEvent) {
  if @hold?.pointer == event.id { @hold = none }
  @pointers.cancel(event)
}

fn press_key(event: KeyEvent) {
  // An arrow moves by a tenth of this size, which turns the cheese by 15 degrees.
  motion = gestures.key(event, 375.0, 375.0) else return
  event.prevent_default()
  viewpoint.follow(motion)
}

fn hint() -> Text {
  if game.round.is_melted { return "Tap a pin to pick out one worm." }
  if game.round.slices.is_empty() { return "Drag the cheese to look round it, then cut a slice." }
  if wiring.is_picking { return "Tap a pin or an oval, then push the wire." }
  worm = study.worm else return "Tap a lettered pin to follow its worm."
  "Tap the openings that you think are {worm.title}'s, then a numbered exit."
}

pub view Stage() {
  task paint {
    restart on @lens, game.round, game.look

    await next_draw()
    painter = Painter.begin(document.element("canvas#stage"), @size, @lens) else return
    scene.draw(painter, game.round, game.look)
  }

  <div class="stage">
    <canvas
      id="stage"
      role="img"
      tabindex="0"
      aria-label="The cheese. Drag it or use the arrow keys to turn it."
      class.pointing={@hovered != :nothing}
      on.mount={ResizeObserver(_ => @size = size_of(element)).observe(element)}
      on.pointerdown={press(event)}
      on.pointermove={move(event)}
      on.pointerup={lift(event)}
      on.pointercancel={cancel(event)}
      on.pointerleave={if not event.touch { hover(:nothing) }}
      on.wheel.prevent={viewpoint.follow(gestures.wheel(event, always_zooms: true))}
      on.keydown={press_key(event)}
    ></canvas>
    <Switches/>
    <p class="hint">{hint()}</p>
  </div>
}

view Switches() {
  <div class="switches">
    if (game.round.slices.size > 1 or study.is_nearby_only) and not game.round.is_melted {
      <button
        class="small toggle"
        title="Show only the chosen slice, its parallel neighbors and the chosen wire"
        aria-pressed={study.is_nearby_only}
        on.click={study.toggle_nearby_only()}
      >
        <Icon name={icons.layers_2}/>"Nearby only"
      </button>
    }
    <div class="segmented" role="group" aria-label="How the cheese is shown">
      <button class="small" aria-pressed={effects.is_solid} on.click={effects.make_solid(true)}>
        if game.round.is_melted { "Worms" } else { "Solid" }
      </button>
      <button
        class="small"
        aria-pressed={not effects.is_solid}
        disabled={not game.can_see_through}
        on.click={effects.make_solid(false)}
      >
        if game.round.is_melted { "With slice" } else { "Frame" }
      </button>
    </div>
  </div>
}
