// The part of the field that the window shows.
import shading { Camera2d, Vec2, clamp, exp, mix }
import ./desert/field

// The field's very edge is kept out of sight, since the sand has no true slope there.
const visible = field.size - 1.5

const closest_zoom = 7.0
const watching_zoom = 3.5

var center = field.center
var zoom: F32 = 1
var wanted_zoom: F32 = 1

// The largest part of the field that has the window's shape.
pub fn widest_view(window: Vec2) -> Camera2d {
  size = window * min(visible.x / window.x, visible.y / window.y)
  Camera2d { top_left: field.center - size / 2, size }
}

pub fn view_in(window: Vec2) -> Camera2d {
  size = widest_view(window).size / @zoom
  corner = (field.size - visible) / 2
  Camera2d { top_left: (@center - size / 2).min(corner + visible - size).max(corner), size }
}

// Whether the field's north edge will keep a place above the middle of an upright window.
pub fn stops_short_of(place: Vec2) -> Bool {
  place.y < field.center.y - (visible.y - visible.y / @wanted_zoom) / 2
}

// Zooms by a factor, and moves so that a place on the field is at this fraction of the window.
pub fn pin(place: Vec2, fraction: Vec2, factor: F32, window: Vec2) {
  @zoom = clamp(@zoom * factor, 1, closest_zoom)
  @wanted_zoom = @zoom
  @center = place - (fraction - 0.5) * view_in(window).size
}

pub fn reset() { (@center, @zoom, @wanted_zoom) = (field.center, 1, 1) }

pub fn close_in() { @wanted_zoom = max(@zoom, watching_zoom) }

pub fn pull_back() { @wanted_zoom = 1 }

pub fn glide(toward: Vec2?, seconds: F32) {
  share = 1 - exp(seconds * -3)
  @zoom = mix(@zoom, @wanted_zoom, share)
  @center = @center.mix(toward else @center, share)
}
