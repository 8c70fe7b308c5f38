// The toolbar along the bottom, with the wind's dial.
import icons { Icon }
import ./desert/wind
import ./hand
import ./journal
import ./keys
import ./session
import ./tools { Tool }

const degrees_per_press = 15

pub view Controls() {
  <footer>
    <journal.LastDay/>
    <p class="hint keys">{keys.help}</p>
    <p class="hint">{tools.hint}</p>
    <div class="toolbar panel">
      for tool in Tool.all {
        <button aria-pressed={tools.tool == tool} on.click={tools.choose(tool)}>
          <Icon name={tool.icon}/>{tool.label}
        </button>
      }
      <hr/>
      <button aria-pressed={session.pace == :paused} on.click={session.toggle_pace(:paused)}>
        <Icon name={icons.pause}/>"Pause"
      </button>
      <button aria-pressed={session.pace == :hurried} on.click={session.toggle_pace(:hurried)}>
        <Icon name={icons.fast_forward}/>"Hurry"
      </button>
      <button aria-label="New dunes" on.click={start_afresh()}>
        <Icon name={icons.refresh_cw}/>"New"
      </button>
      <journal.Button/>
    </div>
    <journal.Panel/>
  </footer>
  <WindDial/>
}

fn start_afresh() {
  hand.let_go()
  session.start_afresh()
}

view WindDial() {
  var is_held = false
  live angle = session.trial.mine.habitat.wind.wanted_angle

  <div class="dial panel">
    <svg
      viewBox="-50 -50 100 100"
      role="slider"
      tabindex="0"
      aria-label="The wind. Drag the arrow to turn it."
      aria-valuemin="0"
      aria-valuemax="359"
      aria-valuenow={@angle.to_degrees().to_int_clamped().floor_mod(360)}
      aria-valuetext="From {wind.quarter(@angle)}"
      on.keydown={nudge_wind(event)}
      on.pointerdown={
        if event.button != 0 { return }
        @is_held = true
        aim_wind(event)
      }
      on.pointermove={if @is_held { aim_wind(event) }}
      on.pointerup={@is_held = false}
      on.pointercancel={@is_held = false}
    >
      <circle r="45"/>
      <path
        d="M38 0 10-15 15-4-26-4-36-11-31 0-36 11-26 4 15 4 10 15Z"
        transform="rotate({@angle.to_degrees()})"
      />
    </svg>
    <p>"Wind from {wind.quarter(@angle)}"</p>
  </div>
}

fn aim_wind(event: PointerEvent) {
  session.turn_wind(F32((event.y - event.height / 2).atan2(event.x - event.width / 2)))
}

fn nudge_wind(event: KeyEvent) {
  if event.ctrl or event.alt or event.meta { return }
  degrees: F32 = match event.key {
    "ArrowRight" | "ArrowUp" => degrees_per_press
    "ArrowLeft" | "ArrowDown" => -degrees_per_press
    else => return
  }

  session.turn_wind(session.trial.mine.habitat.wind.wanted_angle + degrees.to_radians())
  event.prevent_default()
}
