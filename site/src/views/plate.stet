// The panel where one slice at a time lies flat, to be studied.
import browser
import icons { Icon }
import vectors { vec2 }
import widgets/tabs
import ../draw/camera { Camera }
import ../draw/flat/layout { Layout }
import ../draw/flat/picture
import ../draw/painter { Painter, size_of }
import ../draw/picking
import ../rules/neighbors { Neighbors }
import ../rules/opening { Opening, OvalId }
import ../rules/reading { Reading }
import ../rules/slice { Slice }
import ../state/effects
import ../state/game
import ../state/study
import ../state/taps
import ../state/viewpoint
import ./primer { Primer }

var size = vec2(0.0, 0.0)
var is_enlarged = false
var is_on_pin = false

pub live is_large = @is_enlarged and not game.round.slices.is_empty()

live layout = Layout.of(game.round, game.look, @size)

fn opening_under(event: PointerEvent) -> Opening? {
  picking.opening_on_plate(vec2(event.x, event.y), try @layout, game.round)
}

fn hover(opening: Opening?) {
  @is_on_pin = opening is some(:hole(_))
  study.point_at(if opening is some(:oval(id)) { id } else { none })
}

fn tap(opening: Opening?) {
  hover(opening)
  if opening is some(tapped) { taps.tap(tapped) }
}

fn face(slice: Slice) {
  effects.make_solid(false)
  viewpoint.glide_to(Camera.facing(slice.cut))
}

fn toggle_size() {
  @is_enlarged = not @is_enlarged
  Window.scroll_into_view("plate")
}

fn caption(slice: Slice) -> Text {
  if study.pointed is some(id) and game.round.oval(id) is some(oval) {
    return Reading.of(oval, game.round.slices[id.slice].cut.plane().normal).sentence()
  }

  if slice.ovals.is_empty() {
    return "Solid cheese. No worm crossed this plane, which is a clue too."
  }

  "{slice.ovals.size.with_noun("opening")}. Point at one to read its slant."
}

fn oval_name(id: OvalId) -> Text {
  worm = game.look.worm_of(game.round, id) else return "Opening {id.oval + 1}"
  "Opening {id.oval + 1}, {if game.is_revealed { "really" } else { "marked as" }} {worm.title}'s"
}

pub view Plate() {
  indexes = List.filled_by(game.round.slices.size, i => Size(i))

  <section class="panel plate" class.enlarged={@is_large} aria-labelledby="plate-title">
    <header>
      <h2 id="plate-title">"Read a slice"</h2>
      if not indexes.is_empty() {
        <tabs.Tabs
          id="slices"
          aria-label="Slices"
          items={indexes}
          selected={study.shown}
          on.select={study.show(value)}
        >
          view label(index) { <span class="sr-only">"Slice "</span> "{index + 1}" }
        </tabs.Tabs>
      }
    </header>
    if game.round.slices.get(study.shown) is some(slice) {
      <tabs.Panel id="slices" class="study">
        <Picture slice={slice}/>
        <div class="under">
          <p class="reading" aria-live="polite">
            {caption(slice)} if study.pointed is none { <Legend/> }
          </p>
          <div class="buttons">
            <button
              class="small toggle enlarge"
              aria-pressed={@is_enlarged}
              on.click={toggle_size()}
            >
              <Icon name={icons.maximize_2}/>"Enlarge"
            </button>
            <button class="small" on.click={face(slice)}><Icon name={icons.eye}/>"Face it"</button>
          </div>
        </div>
      </tabs.Panel>
    } else {
      <Primer/>
    }
  </section>
}

view Legend() {
  neighbors = Neighbors.of(game.round.slices, study.shown)

  <span class="legend">
    if neighbors.over is some(index) { <span class="dashed">"Slice {index + 1}, over it"</span> }
    if neighbors.under is some(index) { <span class="dotted">"Slice {index + 1}, under it"</span> }
  </span>
}

view Picture(slice: Slice) {
  task paint {
    restart on @size, game.round, game.look

    await next_draw()
    laid_out = @layout else return
    painter = Painter.begin(document.element("canvas#plate"), @size, laid_out.lens) else return
    picture.draw(painter, game.round, game.look, laid_out)
  }

  <div class="picture" role="group" aria-label="Slice {study.shown + 1}, laid flat">
    <canvas
      id="plate"
      role="presentation"
      class.pointing={study.pointed is not none or @is_on_pin}
      on.mount={ResizeObserver(_ => @size = size_of(element)).observe(element)}
      on.pointermove={hover(opening_under(event))}
      on.pointerleave={if not event.touch { hover(none) }}
      on.click={tap(opening_under(event))}
    ></canvas>
    <OvalButtons slice={slice}/>
  </div>
}

// These lie unseen on the ovals, for the keyboard.
view OvalButtons(slice: Slice) {
  laid_out = @layout else return

  for i, oval in slice.ovals key i {
    id = OvalId { slice: study.shown, oval: i }
    spot = laid_out.lens.project(oval.middle)
    <button
      class="plain oval"
      aria-label={oval_name(id)}
      style.left="{spot.x}px"
      style.top="{spot.y}px"
      on.focus={study.point_at(id)}
      on.click={taps.tap(:oval(id))}
      on.blur={study.point_at(none)}
    ></button>
  }
}
