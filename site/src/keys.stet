// A cursor that the keyboard moves over the sand, and that does what the pointer would.
import shading { Vec2, vec2 }
import extra/gestures
import ./camera
import ./panels
import ./sending
import ./tools

const pixels_per_press = 20

pub const help = "Arrows move the cursor, and drag with Shift. Enter taps, and + and − zoom."

// This is a fraction of the window, so that it stays inside one that shrinks.
var cursor = vec2(0.5, 0.5)

var is_key_for_send = false

pub fn hear(event: KeyEvent) {
  if event.ctrl or event.alt or event.meta { return }
  window = panels.window_size()
  pixel = @cursor * window
  if heading_of(event.key) is some(heading) {
    to = pixel + heading * pixels_per_press
    if event.shift { tools.drag(tools.grip_at(pixel), pixel, to) }
    @cursor = (to / window).max(Vec2.zero()).min(vec2(1, 1))
  } else if event.key == "Enter" or event.key == " " {
    // A key that pressed Send, or picked the spot, does no more for being held.
    @is_key_for_send = sending.is_aiming or (event.repeat and @is_key_for_send)
    if not (event.repeat and @is_key_for_send) {
      tools.release(tools.grip_at(pixel), pixel, is_tap: true)
    }
  } else {
    motion = gestures.key(event, F64(window.x), F64(window.y)) else return
    factor = if event.key == "0" { 1 / camera.current_zoom(window) } else { F32(motion.scale) }
    camera.carry(pixel, pixel, factor, window)
  }

  event.prevent_default()
}

fn heading_of(key: Str) -> Vec2? {
  match key {
    "ArrowLeft" => vec2(-1, 0)
    "ArrowRight" => vec2(1, 0)
    "ArrowUp" => vec2(0, -1)
    "ArrowDown" => vec2(0, 1)
    else => none
  }
}

// The style sheet shows it only while the keyboard has the canvas.
pub view Cursor() {
  <div class="cursor" style.left="{@cursor.x * 100}%" style.top="{@cursor.y * 100}%"></div>
}
