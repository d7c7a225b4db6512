// The controls that place the knife and make a cut.
import icons { Icon }
import ../rules/cut { Cut }
import ../state/game
import ../state/viewpoint

table Preset | title: Str | turn: cut.Turn | tilt: cut.Tilt {
  level      | "Level"    | 0              | 90
  front      | "Front"    | 0              | 0
  side       | "Side"     | 90             | 0
}

fn face_player() {
  game.place_knife(game.knife.facing(viewpoint.camera.turn, viewpoint.camera.tilt))
}

pub view Bench() {
  <section class="panel bench" aria-labelledby="bench-title">
    <header>
      <h2 id="bench-title">"Place the knife"</h2>
      <Presets/>
      <Supply/>
    </header>
    <fieldset class="controls">
      <Sliders/>
      <CutButton/>
    </fieldset>
  </section>
}

view Presets() {
  <fieldset class="presets" aria-label="The knife's direction">
    <div class="segmented">
      for preset in Preset.all {
        aimed = Cut { ..game.knife, turn: preset.turn, tilt: preset.tilt }
        <button class="small" aria-pressed={aimed == game.knife} on.click={game.place_knife(aimed)}>
          {preset.title}
        </button>
      }
    </div>
    <button class="small ghost" on.click={face_player()}>"Facing me"</button>
  </fieldset>
}

view Supply() {
  left = game.round.slices_left()

  <p class="supply" role="status">
    for i in 0..game.round.slice_limit { <span class="wedge" class.used={i >= left}></span> }
    <span>"{left.with_noun("slice")} left"</span>
  </p>
}

view Sliders() {
  knife = game.knife

  <Slider
    title="Slide"
    unit="%"
    min="5"
    max="95"
    setting={knife.position}
    on.move={game.place_knife(Cut { ..game.knife, position: value })}
  />
  <Slider
    title="Tilt"
    unit="°"
    min="-90"
    max="90"
    setting={knife.tilt}
    on.move={game.place_knife(Cut { ..game.knife, tilt: value })}
  />
  <Slider
    title="Turn"
    unit="°"
    min="-90"
    max="90"
    disabled={knife.is_level()}
    setting={knife.turn}
    on.move={game.place_knife(Cut { ..game.knife, turn: value })}
  />
}

view Slider(title: Str, unit: Str, setting: Int, on.move: Int, ...input) {
  <label>
    <span class="caption">{title} <span class="setting">"{setting}{unit}"</span></span>
    <input type="range" aria-label={title} ... value={setting} on.input={on.move(value)}/>
  </label>
}

view CutButton() {
  refusal = game.round.refusal(game.knife)

  <button class="primary cut" disabled={refusal is not none} on.click={game.slice()}>
    <Icon name={icons.slice}/>
    if refusal is none { "Cut a slice" } else { "Move the knife" }
  </button>
}
