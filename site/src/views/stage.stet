// The large canvas, where the cheese is turned.
import browser
import vectors { vec2 }
import extra/gestures
import ../draw/painter { Painter }
import ../draw/scene
import ../state/game
import ../state/viewpoint

var size = vec2(0.0, 0.0)
var pointers = gestures.Pointers()

live lens = viewpoint.camera.lens(@size)

fn press_key(event: KeyEvent) {
  motion = gestures.key(event, 375.0, 375.0) else return
  event.prevent_default()
  viewpoint.follow(motion)
}

pub view Stage() {
  task paint {
    restart on @lens, game.round

    await next_draw()
    canvas = document.element("canvas#stage")
    painter = Painter.begin(canvas, @size, @lens) else return
    scene.draw(painter, game.round)
  }

  <div class="stage">
    <canvas
      id="stage"
      role="img"
      tabindex="0"
      aria-label="The cheese. Drag it or use the arrow keys to turn it."
      on.mount={
        ResizeObserver(_ => @size = vec2(F64(element.client_width), F64(element.client_height)))
          .observe(element)
      }
      on.pointerdown={if event.button == 0 { @pointers.press(event) }}
      on.pointermove={if @pointers.move(event) is some(motion) { viewpoint.follow(motion) }}
      on.pointerup={@pointers.lift(event)}
      on.pointercancel={@pointers.cancel(event)}
      on.wheel.prevent={viewpoint.follow(gestures.wheel(event, always_zooms: true))}
      on.keydown={press_key(event)}
    ></canvas>
  </div>
}
