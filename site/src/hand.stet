// What the pointer does on the sand.
import icons
import shading { Vec2, vec2 }
import ./camera
import ./desert/dunes { Stroke }
import ./session

pub table Tool | label: Str | icon: icons.Drawing | hint: Str {
  ridge        | "Ridge"    | icons.mountain      | "Drag to raise a ridge. One that lies across the wind catches the most fog."
  scoop        | "Scoop"    | icons.shovel        | "Drag to scoop out a hollow, where seeds will gather."
  wind         | "Wind"     | icons.wind          | "Drag the way that you want the wind to blow."
}

// Sand goes on pouring for this long after the pointer has passed, so a quick stroke leaves as full
// a ridge as a slow one.
const pour_seconds = 0.6

// The pointer has to go this far, in the field's units, before it has made a stroke.
const shortest_stroke = 1.5

data Pour { stroke: Stroke, seconds_left: F32 = pour_seconds }

pub var tool = Tool.ridge

// Where the stroke that's being made began.
var anchor: Vec2? = none
var pours: List<Pour> = []

pub fn choose(chosen: Tool) { @tool = chosen }

fn place_of(event: PointerEvent) -> Vec2 {
  window = vec2(F32(event.width), F32(event.height)).max(vec2(1, 1))
  view = camera.widest_view(window)
  view.top_left + vec2(F32(event.x), F32(event.y)) / window * view.size
}

pub fn press(event: PointerEvent) {
  if event.button == 0 { @anchor = place_of(event) }
}

pub fn move(event: PointerEvent) {
  (from, to) = (@anchor else return, place_of(event))
  if (to - from).length() < shortest_stroke { return }
  if @tool == :wind { return session.turn_wind((to - from).y.atan2((to - from).x)) }
  start_pour(from, to)
  @anchor = to
}

pub fn lift(event: PointerEvent) {
  if @anchor.take() is some(from) { start_pour(from, place_of(event)) }
}

pub fn cancel() { @anchor = none }

fn start_pour(from: Vec2, to: Vec2) {
  if @tool is :ridge | :scoop {
    @pours.push(Pour { stroke: Stroke { from, to, raises: @tool == :ridge } })
  }
}

pub fn pour_sand(seconds: F32) {
  for edit pour in @pours {
    session.sculpt(pour.stroke, seconds)
    pour.seconds_left -= seconds
  }

  @pours.retain(pour => pour.seconds_left > 0)
}
