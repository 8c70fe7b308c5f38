// What each tool does. The pointer and the keys both use one in the same way: they take a grip at a
// pixel, drag it, and release it.
import icons
import shading { Vec2 }
import ./camera
import ./desert/dunes { Stroke }
import ./panels
import ./sending
import ./session
import ./sight
import ./watching

pub table Tool | label: Str | icon: icons.Drawing | hint: Str {
  ridge        | "Ridge"    | icons.mountain      | "Drag to raise a ridge. One that lies across the wind catches the most fog."
  scoop        | "Scoop"    | icons.shovel        | "Drag to scoop out a hollow, where seeds will gather."
  wind         | "Wind"     | icons.wind          | "Drag the way that you want the wind to blow."
  watch        | "Watch"    | icons.eye           | "Tap a beetle to see what it weighs, or bare sand to pull back. Drag to pan, and scroll or pinch to zoom."
}

// The camera may move during a drag. So a stroke, which shapes the sand, goes on from a place on
// the field, and the wind, which goes by the screen, from a pixel.
pub type Grip = empty | sculpting(place: Vec2) | blowing(pixel: Vec2) | panning

// This is in the field's units.
const shortest_stroke = 1.5

pub var tool = Tool.ridge

pub live hint = if sending.is_aiming {
  "Tap the sand to pick the spot. Scroll or pinch to zoom. Escape or Send cancels."
} else {
  @tool.hint
}

pub fn choose(chosen: Tool) { @tool = chosen }

pub fn grip_at(pixel: Vec2) -> Grip {
  match @tool {
    :ridge | :scoop => :sculpting(place_under(pixel))
    :wind => :blowing(pixel)
    :watch => :panning
  }
}

// A pointer wobbles, so it has to go some way before it shapes the sand or turns the wind.
pub fn is_a_wobble(grip: Grip, to: Vec2) -> Bool {
  start = match grip {
    :sculpting(place) => place
    :blowing(pixel) => place_under(pixel)
    :empty | :panning => return false
  }

  (place_under(to) - start).length() < shortest_stroke
}

// Takes a drag's next step, from one pixel to another. Returns the grip with which it goes on.
pub fn drag(grip: Grip, from: Vec2, to: Vec2) -> ignorable Grip {
  match grip {
    :empty => {}
    :sculpting(start) => {
      sculpt(start, place_under(to))
      return :sculpting(place_under(to))
    }
    :blowing(start) => {
      heading = place_under(to) - place_under(start)
      session.turn_wind(heading.y.atan2(heading.x))
    }
    :panning => {
      camera.carry(from, to, 1, panels.window_size())
      watching.stop()
    }
  }

  grip
}

// A tap that picks Send's spot does nothing else, whatever it has hold of.
pub fn release(grip: Grip, pixel: Vec2, is_tap: Bool) {
  place = place_under(pixel)
  match grip {
    _ if is_tap and sending.is_aiming => sending.send(place)
    :sculpting(from) => sculpt(from, place)
    :panning if is_tap => watch_near(place)
    else => {}
  }
}

fn place_under(pixel: Vec2) -> Vec2 { camera.place_under(pixel, panels.window_size()) }

// Another tool may have been chosen since the drag began.
fn sculpt(from: Vec2, to: Vec2) {
  if @tool is :ridge | :scoop { session.sculpt(Stroke { from, to, raises: @tool == :ridge }) }
}

// If no beetle is near, the camera pulls back.
fn watch_near(place: Vec2) {
  id = watching.id_near(place)
  if id != watching.watched_id { sight.send_card_home() }
  sending.stop_aiming()
  watching.watch(id)
  if id is none { camera.pull_back() } else { sight.close_in() }
}
