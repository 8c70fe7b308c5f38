// What the pointer does on the sand.
import icons
import shading { Vec2, vec2 }
import extra/gestures { Motion, Pointers }
import ./camera
import ./desert/dunes { Stroke }
import ./session
import ./watching

pub table Tool | label: Str | icon: icons.Drawing | hint: Str {
  ridge        | "Ridge"    | icons.mountain      | "Drag to raise a ridge. One that lies across the wind catches the most fog."
  scoop        | "Scoop"    | icons.shovel        | "Drag to scoop out a hollow, where seeds will gather."
  wind         | "Wind"     | icons.wind          | "Drag the way that you want the wind to blow."
  watch        | "Watch"    | icons.eye           | "Tap a beetle to see what it weighs, or bare sand to pull back. Drag to pan, and scroll or pinch to zoom."
}

// The pointer has to go this far, in the field's units, before it has made a stroke.
const shortest_stroke = 1.5

pub var tool = Tool.ridge

// The camera may move during a drag. So a stroke, which shapes the sand, goes on from a place on
// the field, and the wind, which goes by the screen, from a pixel. A press on the card is idle.
type Gesture = idle | sculpting(place: Vec2) | blowing(pixel: Vec2) | moving_camera

var gesture = Gesture.idle

var pointers = Pointers.new()
var has_pinched = false

pub live hint = if watching.is_aiming {
  "Tap the sand to pick the spot. Scroll or pinch to zoom. Escape or Send cancels."
} else {
  @tool.hint
}

pub fn choose(chosen: Tool) { @tool = chosen }

// Drops all that the viewer was doing to the world, which would mean nothing in another.
pub fn let_go() {
  (@gesture, @pointers) = (:idle, Pointers.new())
  watching.stop()
  camera.reset()
}

fn window_of(event: PointerEvent) -> Vec2 {
  vec2(F32(event.width), F32(event.height)).max(vec2(1, 1))
}

fn place_under(pixel: Vec2, window: Vec2) -> Vec2 {
  view = camera.view_in(window)
  view.top_left + pixel / window * view.size
}

fn pixel_of(event: PointerEvent) -> Vec2 { vec2(F32(event.x), F32(event.y)) }

fn place_of(event: PointerEvent) -> Vec2 { place_under(pixel_of(event), window_of(event)) }

fn move_camera(motion: Motion, window: Vec2) {
  (pixel, shift) = (vec2(F32(motion.x), F32(motion.y)), vec2(F32(motion.dx), F32(motion.dy)))
  camera.pin(place_under(pixel - shift, window), pixel / window, F32(motion.scale), window)
  if motion.pointer_count == 1 { watching.stop() }
}

pub fn scroll(event: PointerEvent) {
  move_camera(gestures.wheel(event, always_zooms: true), window_of(event))
}

pub fn press(event: PointerEvent) {
  if event.button != 0 { return }
  @pointers.press(event)
  @has_pinched = @pointers.count() > 1

  // A second finger turns a stroke into a pinch.
  @gesture = match @tool {
    _ if not @has_pinched and watching.is_on_card(event) => :idle
    :ridge | :scoop if not @has_pinched => :sculpting(place_of(event))
    :wind if not @has_pinched => :blowing(pixel_of(event))
    else => :moving_camera
  }
}

pub fn move(event: PointerEvent) {
  motion = @pointers.move(event) else return

  // A pinch's last finger often slides as it lifts, which mustn't cancel Send.
  if watching.is_aiming and @has_pinched and motion.pointer_count == 1 { return }
  (to, window) = (place_of(event), window_of(event))
  match @gesture {
    :idle => {}
    :sculpting(from) => if is_a_stroke(from, to) {
      pour(from, to)
      @gesture = :sculpting(to)
    }
    :blowing(pixel) => {
      from = place_under(pixel, window)
      if is_a_stroke(from, to) { blow_along(from, to) }
    }
    :moving_camera => move_camera(motion, window)
  }
}

fn is_a_stroke(from: Vec2, to: Vec2) -> Bool { (to - from).length() >= shortest_stroke }

pub fn lift(event: PointerEvent) {
  is_tap = @pointers.lift(event)
  if @pointers.count() > 0 { return }
  ended = replace(edit @gesture, :idle)
  if is_tap and watching.is_aiming { return watching.send(place_of(event)) }
  if is_tap and @tool == :watch and ended != :idle { watching.pick(place_of(event)) }
  if ended is :sculpting(from) { pour(from, place_of(event)) }
}

pub fn cancel(event: PointerEvent) {
  @pointers.cancel(event)
  if @pointers.count() == 0 { @gesture = :idle }
}

// ## The same, for a keyboard's cursor

pub fn tap_at(pixel: Vec2, window: Vec2) {
  place = place_under(pixel, window)
  if watching.is_aiming { return watching.send(place) }
  if @tool == :watch { watching.pick(place) } else { pour(place, place) }
}

pub fn drag_between(from_pixel: Vec2, to_pixel: Vec2, window: Vec2) {
  (from, to) = (place_under(from_pixel, window), place_under(to_pixel, window))
  match @tool {
    :ridge | :scoop => pour(from, to)
    :wind => blow_along(from, to)
    :watch => {
      camera.pin(from, to_pixel / window, 1, window)
      watching.stop()
    }
  }
}

pub fn zoom_about(pixel: Vec2, factor: F32, window: Vec2) {
  camera.pin(place_under(pixel, window), pixel / window, factor, window)
}

// ## What the tools do

fn blow_along(from: Vec2, to: Vec2) { session.turn_wind((to - from).y.atan2((to - from).x)) }

fn pour(from: Vec2, to: Vec2) {
  if @tool is :ridge | :scoop { session.sculpt(Stroke { from, to, raises: @tool == :ridge }) }
}
