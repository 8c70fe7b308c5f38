// The part of the field that the window shows.
import shading { Camera2d, Vec2, clamp, exp, mix, saturate }
import ./clearing { Area }
import ./desert/field

// The sand has no true slope at the field's very edge, so that's kept out of sight until the view
// is larger than the field. The farthest view has a thin border all around it.
const visible = field.size - 1.5
const bordered = field.size + 4

const closest_zoom = 7.0
const watching_zoom = 3.5

// This is how far a beetle's legs can reach from its middle, with a little to spare.
const beetle_radius = 1.5

var center = field.center

// How far the view has been moved for a watched beetle's sake, which may be past the field's edge.
var shift = Vec2.zero()

// This goes from 0 to 1 in the first second of closing in, so that the view doesn't jump.
var firmness: F32 = 0

// This is 1 in the opening view.
var zoom: F32 = 1
var wanted_zoom: F32 = 1

// The largest part of the field that has the window's shape.
pub fn opening_view(window: Vec2) -> Camera2d {
  size = window * min(visible.x / window.x, visible.y / window.y)
  Camera2d { top_left: field.center - size / 2, size }
}

fn farthest_zoom(window: Vec2) -> F32 {
  size = opening_view(window).size
  min(size.x / bordered.x, size.y / bordered.y)
}

// The window may have changed its shape since the zoom was set.
pub fn zoom_in(window: Vec2) -> F32 { max(@zoom, farthest_zoom(window)) }

pub fn view_in(window: Vec2) -> Camera2d {
  size = opening_view(window).size / zoom_in(window)
  Camera2d { top_left: confine(@center - size / 2, size) + @shift, size }
}

// Keeps a view on the field. Where it's wider or taller than that, it has the field in its middle.
fn confine(top_left: Vec2, size: Vec2) -> Vec2 {
  corner = (field.size - visible.max(size)) / 2
  top_left.min(field.size - corner - size).max(corner)
}

// Zooms by a factor, and moves so that a place on the field is at this fraction of the window.
pub fn pin(place: Vec2, fraction: Vec2, factor: F32, window: Vec2) {
  @zoom = clamp(zoom_in(window) * factor, farthest_zoom(window), closest_zoom)
  @wanted_zoom = @zoom
  @center = place - (fraction - 0.5) * view_in(window).size - @shift
}

pub fn reset() {
  (@center, @shift, @zoom, @wanted_zoom) = (field.center, Vec2.zero(), 1, 1)
}

pub fn close_in() { (@wanted_zoom, @firmness) = (max(@zoom, watching_zoom), 0) }

pub fn pull_back() { @wanted_zoom = min(@wanted_zoom, 1) }

pub fn glide(toward: Vec2?, window: Vec2, seconds: F32) {
  share = 1 - exp(seconds * -3)
  @zoom = mix(@zoom, @wanted_zoom, share)
  @center = @center.mix(toward else @center, share)
  @shift = @shift.mix(toward.map(place => overshoot(place, window)) else Vec2.zero(), share)
  @firmness = min(@firmness + seconds, 1)
}

// Closed in, the view goes as far past the edge as it takes to have a place in its middle. At the
// opening zoom, it doesn't go past at all.
fn overshoot(place: Vec2, window: Vec2) -> Vec2 {
  size = view_in(window).size
  top_left = place - size / 2
  (top_left - confine(top_left, size)) * saturate((@zoom - 1) / (watching_zoom - 1))
}

// Moves the view just far enough that no panel covers a beetle, and zooms out if there's no room
// for it between them. The panels are in the window's pixels.
pub fn keep_in_sight(beetle: Vec2, panels: [Area], window: Vec2) {
  covers = panels.map(panel => cover_of(panel, window))
  match clearing.nearest_clear(beetle, room_for(beetle, window), covers) {
    some(clear) => @shift += (beetle - clear) * @firmness
    none => if @firmness == 1 and @zoom > 1 {
      @zoom *= 0.98
      @wanted_zoom = min(@wanted_zoom, @zoom)
      keep_in_sight(beetle, panels, window)
    }
  }
}

// While it's closing in, the view only eases away from the panels. But it keeps a beetle clear of
// this one at once, if that takes no more than the beetle's own width.
pub fn skirt(beetle: Vec2, panel: Area, window: Vec2) {
  if @firmness == 1 or not panel.overlaps(pixels_of(beetle, window)) { return }
  within = room_for(beetle, window).shared_with(Area.around(beetle, 2 * beetle_radius))
  clear = clearing.nearest_clear(beetle, within, [cover_of(panel, window)]) else return
  @shift += beetle - clear
}

// The part of the window that a beetle takes up.
pub fn pixels_of(beetle: Vec2, window: Vec2) -> Area {
  Camera2d { top_left, size } = view_in(window)
  Area.around((beetle - top_left) / size * window, beetle_radius / size.x * window.x)
}

// The places on the field where a panel would cover some of a beetle.
fn cover_of(panel: Area, window: Vec2) -> Area {
  Camera2d { top_left, size } = view_in(window)
  Area {
    low: top_left + panel.low / window * size,
    high: top_left + panel.high / window * size,
  }.grown(beetle_radius)
}

// The places now in view where a move of the view may put a beetle. One that has room for the whole
// field doesn't move so far as to lose any of it.
fn room_for(beetle: Vec2, window: Vec2) -> Area {
  Camera2d { top_left, size } = view_in(window)
  room = Area { low: top_left, high: top_left + size }.grown(-beetle_radius)
  if size.max(field.size) != size { return room }
  room.shared_with(Area { low: beetle + top_left, high: beetle + top_left + size - field.size })
}
