// What the pointer does on the sand.
import icons
import shading { Vec2, vec2 }
import extra/gestures { Motion, Pointers }
import ./camera
import ./desert/dunes { Stroke }
import ./panels
import ./sending
import ./session
import ./sight
import ./watching

pub table Tool | label: Str | icon: icons.Drawing | hint: Str {
  ridge        | "Ridge"    | icons.mountain      | "Drag to raise a ridge. One that lies across the wind catches the most fog."
  scoop        | "Scoop"    | icons.shovel        | "Drag to scoop out a hollow, where seeds will gather."
  wind         | "Wind"     | icons.wind          | "Drag the way that you want the wind to blow."
  watch        | "Watch"    | icons.eye           | "Tap a beetle to see what it weighs, or bare sand to pull back. Drag to pan, and scroll or pinch to zoom."
}

// The pointer has to go this far, in the field's units, before it has made a stroke.
const shortest_stroke = 1.5

pub var tool = Tool.ridge

// A pinch's first finger may slip by this many pixels before the second lands.
const longest_slip = 50

// The camera may move during a drag. So a stroke, which shapes the sand, goes on from a place on
// the field, and the wind, which goes by the screen, from a pixel. A pan keeps the id of the beetle
// that was watched for as long as it may prove to be a pinch. A press on the card is idle.
type Gesture =
  | idle
  | sculpting(place: Vec2)
  | blowing(pixel: Vec2)
  | panning(pixel: Vec2, watched_id: Int?)
  | pinching

// It lasts until the last pointer lifts.
var gesture = Gesture.idle

var pointers = Pointers.new()

// The sand doesn't hear a finger that's on Send, which may still be half of a pinch.
var is_send_held = false

pub live hint = if sending.is_aiming {
  "Tap the sand to pick the spot. Scroll or pinch to zoom. Escape or Send cancels."
} else {
  @tool.hint
}

pub fn choose(chosen: Tool) { @tool = chosen }

// Drops all that the viewer was doing to the world, which would mean nothing in another.
pub fn let_go() {
  (@gesture, @pointers) = (:idle, Pointers.new())
  watching.stop()
  camera.reset()
}

fn window_of(event: PointerEvent) -> Vec2 {
  vec2(F32(event.width), F32(event.height)).max(vec2(1, 1))
}

fn pixel_of(event: PointerEvent) -> Vec2 { vec2(F32(event.x), F32(event.y)) }

fn place_of(event: PointerEvent) -> Vec2 { camera.place_under(pixel_of(event), window_of(event)) }

fn move_camera(motion: Motion, window: Vec2) {
  (pixel, shift) = (vec2(F32(motion.x), F32(motion.y)), vec2(F32(motion.dx), F32(motion.dy)))
  camera.pin(camera.place_under(pixel - shift, window), pixel, F32(motion.scale), window)
}

pub fn scroll(event: PointerEvent) {
  move_camera(gestures.wheel(event, always_zooms: true), window_of(event))
}

pub fn press(event: PointerEvent) {
  if event.button != 0 { return }
  @pointers.press(event)

  // Send can't report a lift once its card has gone.
  if watching.watched is none { @is_send_held = false }
  if @pointers.count() > 1 or @is_send_held { return begin_pinch() }
  @gesture = match @tool {
    _ if panels.is_on_card(pixel_of(event)) => :idle
    :ridge | :scoop => :sculpting(place_of(event))
    :wind => :blowing(pixel_of(event))
    :watch => :panning(pixel_of(event), watching.watched?.id)
  }
}

pub fn hold_send(is_held: Bool) {
  @is_send_held = is_held
  if is_held and @pointers.count() > 0 { begin_pinch() }
}

fn begin_pinch() {
  if @gesture is :panning(_, some(id)) { watching.watch(id) }
  @gesture = :pinching
}

pub fn move(event: PointerEvent) {
  motion = @pointers.move(event) else return
  (to, window) = (place_of(event), window_of(event))
  match @gesture {
    :idle => {}
    :sculpting(from) => if is_a_stroke(from, to) {
      pour(from, to)
      @gesture = :sculpting(to)
    }
    :blowing(pixel) => {
      from = camera.place_under(pixel, window)
      if is_a_stroke(from, to) { blow_along(from, to) }
    }
    :panning(pixel, _) => {
      move_camera(motion, window)
      watching.stop()
      if (pixel_of(event) - pixel).length() > longest_slip { @gesture = :panning(pixel, none) }
    }

    // The last finger often slides as it lifts, which mustn't take the view off a watched beetle.
    :pinching => if motion.pointer_count > 1 or watching.watched is none {
      move_camera(motion, window)
    }
  }
}

fn is_a_stroke(from: Vec2, to: Vec2) -> Bool { (to - from).length() >= shortest_stroke }

pub fn lift(event: PointerEvent) {
  is_tap = @pointers.lift(event)
  if @pointers.count() > 0 { return }
  ended = replace(edit @gesture, :idle)
  if is_tap and sending.is_aiming and ended != :pinching { return sending.send(place_of(event)) }
  if is_tap and ended is :panning(_, _) { watch_near(place_of(event)) }
  if ended is :sculpting(from) { pour(from, place_of(event)) }
}

pub fn cancel(event: PointerEvent) {
  @pointers.cancel(event)
  if @pointers.count() == 0 { @gesture = :idle }
}

// ## The same, for a keyboard's cursor

pub fn tap_at(pixel: Vec2, window: Vec2) {
  place = camera.place_under(pixel, window)
  if sending.is_aiming { return sending.send(place) }
  if @tool == :watch { watch_near(place) } else { pour(place, place) }
}

pub fn drag_between(from_pixel: Vec2, to_pixel: Vec2, window: Vec2) {
  (from, to) = (camera.place_under(from_pixel, window), camera.place_under(to_pixel, window))
  match @tool {
    :ridge | :scoop => pour(from, to)
    :wind => blow_along(from, to)
    :watch => {
      camera.pin(from, to_pixel, 1, window)
      watching.stop()
    }
  }
}

pub fn zoom_about(pixel: Vec2, factor: F32, window: Vec2) {
  camera.pin(camera.place_under(pixel, window), pixel, factor, window)
}

// ## What the tools do

// If no beetle is near, the camera pulls back.
fn watch_near(place: Vec2) {
  id = watching.id_near(place)
  if id != watching.watched_id { sight.send_card_home() }
  sending.stop_aiming()
  watching.watch(id)
  if id is none { camera.pull_back() } else { sight.close_in() }
}

fn blow_along(from: Vec2, to: Vec2) { session.turn_wind((to - from).y.atan2((to - from).x)) }

fn pour(from: Vec2, to: Vec2) {
  if @tool is :ridge | :scoop { session.sculpt(Stroke { from, to, raises: @tool == :ridge }) }
}
