// The part of the field that the window shows.
import shading { Camera2d, Vec2, clamp, exp, mix, vec2 }
import ./desert/field

// The sand has no true slope at the field's very edge, so that's kept out of sight until the view
// is larger than the field. The farthest view has a thin border all around it.
const visible = field.size - 1.5
const bordered = field.size + 4

const closest_zoom = 7.0
const watching_zoom = 3.5

var center = field.center

// This is 1 in the opening view.
var zoom: F32 = 1
var wanted_zoom: F32 = 1

// The largest part of the field that has the window's shape.
pub fn opening_view(window: Vec2) -> Camera2d {
  size = window * min(visible.x / window.x, visible.y / window.y)
  Camera2d { top_left: field.center - size / 2, size }
}

fn farthest_zoom(window: Vec2) -> F32 {
  size = opening_view(window).size
  min(size.x / bordered.x, size.y / bordered.y)
}

// The window may have changed its shape since the zoom was set.
pub fn zoom_in(window: Vec2) -> F32 { max(@zoom, farthest_zoom(window)) }

// Where the view is wider or taller than the field, it has the field in its middle.
pub fn view_in(window: Vec2) -> Camera2d {
  size = opening_view(window).size / zoom_in(window)
  corner = (field.size - visible.max(size)) / 2
  Camera2d { top_left: (@center - size / 2).min(field.size - corner - size).max(corner), size }
}

// Whether the field's north edge will keep a place above the middle of an upright window.
pub fn stops_short_of(place: Vec2) -> Bool {
  place.y < field.center.y - (visible.y - visible.y / max(@wanted_zoom, 1)) / 2
}

// Whether an upright window now has a place in its lowest third.
pub fn shows_low(place: Vec2) -> Bool {
  view = view_in(vec2(1, 3))
  place.y > view.top_left.y + view.size.y * 2 / 3
}

// Zooms by a factor, and moves so that a place on the field is at this fraction of the window.
pub fn pin(place: Vec2, fraction: Vec2, factor: F32, window: Vec2) {
  @zoom = clamp(zoom_in(window) * factor, farthest_zoom(window), closest_zoom)
  @wanted_zoom = @zoom
  @center = place - (fraction - 0.5) * view_in(window).size
}

pub fn reset() { (@center, @zoom, @wanted_zoom) = (field.center, 1, 1) }

pub fn close_in() { @wanted_zoom = max(@zoom, watching_zoom) }

pub fn pull_back() { @wanted_zoom = min(@wanted_zoom, 1) }

pub fn glide(toward: Vec2?, seconds: F32) {
  share = 1 - exp(seconds * -3)
  @zoom = mix(@zoom, @wanted_zoom, share)
  @center = @center.mix(toward else @center, share)
}
