// The part of the field that the window shows.
import shading { Camera2d, Vec2, clamp, exp, mix, saturate }
import ./desert/field

// The sand has no true slope at the field's very edge, so that's kept out of sight until the view
// is larger than the field. The farthest view has a thin border all around it.
const visible = field.size - 1.5
const bordered = field.size + 4

const closest_zoom = 7.0
const watching_zoom = 3.5

// This is fine enough to waste little room, and 97 of them undo the closest zoom.
const small_zoom_out = 0.98

// The view is about this place, as nearly as it can be while staying on the field.
var center = field.center

// How far the view is from there. It acts as a spring, which `push` stretches, and which each glide
// eases back toward its `resting_offset`.
var offset = Vec2.zero()

// This is 1 in the opening view.
var zoom: F32 = 1
var wanted_zoom: F32 = 1

// The opening view is the largest part of the field that has the window's shape.
fn opening_size(window: Vec2) -> Vec2 { window * min(visible.x / window.x, visible.y / window.y) }

fn farthest_zoom(window: Vec2) -> F32 {
  size = opening_size(window)
  min(size.x / bordered.x, size.y / bordered.y)
}

// The window may have changed its shape since the zoom was set.
pub fn current_zoom(window: Vec2) -> F32 { max(@zoom, farthest_zoom(window)) }

pub fn view_in(window: Vec2) -> Camera2d {
  size = opening_size(window) / current_zoom(window)
  Camera2d { top_left: confine(@center - size / 2, size) + @offset, size }
}

pub fn place_under(pixel: Vec2, window: Vec2) -> Vec2 {
  view = view_in(window)
  view.top_left + pixel / window * view.size
}

// Keeps a view on the field. Where it's wider or taller than that, it has the field in its middle.
fn confine(top_left: Vec2, size: Vec2) -> Vec2 {
  corner = (field.size - visible.max(size)) / 2
  top_left.min(field.size - corner - size).max(corner)
}

// Zooms by a factor, and moves so that what was under one pixel is under another.
pub fn carry(from: Vec2, to: Vec2, factor: F32, window: Vec2) {
  place = place_under(from, window)
  @zoom = clamp(current_zoom(window) * factor, farthest_zoom(window), closest_zoom)
  @wanted_zoom = @zoom
  @center = place - (to / window - 0.5) * view_in(window).size - @offset
}

pub fn reset() {
  (@center, @offset, @zoom, @wanted_zoom) = (field.center, Vec2.zero(), 1, 1)
}

pub fn close_in() { @wanted_zoom = max(@zoom, watching_zoom) }

pub fn pull_back() { @wanted_zoom = min(@wanted_zoom, 1) }

pub fn glide(toward: Vec2?, window: Vec2, seconds: F32) {
  share = 1 - exp(seconds * -3)
  @zoom = mix(@zoom, @wanted_zoom, share)
  @center = @center.mix(toward else @center, share)
  @offset = @offset.mix(resting_offset(toward, window), share)
}

// Closed in on a place, the view rests as far past the field's edge as it takes to have that in its
// middle. At the opening zoom, or with no place to follow, it doesn't go past at all.
fn resting_offset(followed: Vec2?, window: Vec2) -> Vec2 {
  place = followed else return Vec2.zero()
  size = view_in(window).size
  top_left = place - size / 2
  (top_left - confine(top_left, size)) * saturate((@zoom - 1) / (watching_zoom - 1))
}

// Moves the view at once. The move fades as the view glides, so it lasts only if it's renewed.
pub fn push(step: Vec2) { @offset += step }

pub fn is_closer_than_opening() -> Bool { @zoom > 1 }

pub fn zoom_out_a_little() {
  @zoom *= small_zoom_out
  @wanted_zoom = min(@wanted_zoom, @zoom)
}
