// What the mouse and the fingers do on the sand. One uses the tool, and two make a pinch.
import shading { Vec2, vec2 }
import extra/gestures { Motion, Pointers }
import ./camera
import ./panels
import ./tools { Grip }
import ./watching

// A pinch's fingers never land quite together, so the first is using the tool until the second has
// landed. A gesture lasts until its last pointer lifts.
type Gesture = idle | using(grip: Grip, slip: Slip?) | pinching

// A pan that's still short enough to be the slip of a pinch's first finger. If it proves to be one,
// the beetle that it let go is watched again.
data Slip { start: Vec2, watched_id: Int }

// This is in pixels.
const longest_slip = 50

var gesture = Gesture.idle

// The sand doesn't hear a finger that's on Send, but it counts toward a pinch all the same.
var on_sand = Pointers.new()
var is_finger_on_send = false

fn pointers_down() -> Int { @on_sand.count() + Int(@is_finger_on_send) }

pub fn press(event: PointerEvent) {
  if event.button != 0 { return }
  @on_sand.press(event)

  // Send can't report a lift once its card has gone.
  if watching.watched is none { @is_finger_on_send = false }
  if pointers_down() > 1 { begin_pinch() } else { begin_using(position_of(event)) }
}

pub fn hear_finger_on_send(is_down: Bool) {
  @is_finger_on_send = is_down
  if pointers_down() > 1 { begin_pinch() }
}

fn begin_using(pixel: Vec2) {
  grip: Grip = if panels.is_on_card(pixel) { :empty } else { tools.grip_at(pixel) }
  slip = watching.watched.map(beetle => Slip { start: pixel, watched_id: beetle.id })
  @gesture = :using(grip, if grip == :panning { slip } else { none })
}

fn begin_pinch() {
  if @gesture is :using(_, some(slip)) { watching.watch(slip.watched_id) }
  @gesture = :pinching
}

pub fn move(event: PointerEvent) {
  motion = @on_sand.move(event) else return
  (from, to) = ends_of(motion)
  match @gesture {
    :idle => {}
    :using(grip, slip) => if not tools.is_a_wobble(grip, to) {
      is_slipping = slip is some(so_far) and (to - so_far.start).length() <= longest_slip
      @gesture = :using(tools.drag(grip, from, to), if is_slipping { slip } else { none })
    }

    // The last finger often slides as it lifts, which mustn't take the view off a watched beetle.
    :pinching => if motion.pointer_count > 1 or watching.watched is none { move_camera(motion) }
  }
}

pub fn lift(event: PointerEvent) {
  is_tap = @on_sand.lift(event)
  if @on_sand.count() > 0 { return }
  ended = replace(edit @gesture, :idle)
  if ended is :using(grip, _) { tools.release(grip, position_of(event), is_tap: is_tap) }
}

pub fn cancel(event: PointerEvent) {
  @on_sand.cancel(event)
  if @on_sand.count() == 0 { @gesture = :idle }
}

pub fn scroll(event: PointerEvent) { move_camera(gestures.wheel(event, always_zooms: true)) }

// Drops all that the viewer was doing to the world, which would mean nothing in another.
pub fn let_go() {
  (@gesture, @on_sand) = (:idle, Pointers.new())
  watching.stop()
  camera.reset()
}

fn position_of(event: PointerEvent) -> Vec2 { vec2(F32(event.x), F32(event.y)) }

// The pixels that a motion went from and to.
fn ends_of(motion: Motion) -> (Vec2, Vec2) {
  to = vec2(F32(motion.x), F32(motion.y))
  (to - vec2(F32(motion.dx), F32(motion.dy)), to)
}

fn move_camera(motion: Motion) {
  (from, to) = ends_of(motion)
  camera.carry(from, to, F32(motion.scale), panels.window_size())
}
