// The height of the sand.
import shading { Vec2, fract, mix, noise, random, sin, smoothstep, vec2 }
import ../shapes
import ./field

pub const cells_per_unit = 2
pub const columns = field.width * cells_per_unit
pub const rows = field.height * cells_per_unit
pub const tallest = 8.0

const highest_grass = 1.1

// `edits` counts the changes, so that a picture can tell when it's out of date.
pub type Dunes { pub readonly heights: List<F32>, pub readonly edits: Int = 0 }
  where heights.size == columns * rows

pub fn Dunes.shaped(height_at: fn(Vec2) -> F32) -> Dunes {
  Dunes {
    heights: List.filled_by(columns * rows, k => height_at(center_of(k % columns, k / columns))),
  }
}

pub fn Dunes.new(seed: u32) -> Dunes {
  region = vec2(random(seed), random(seed +% 1)) * 2000
  Dunes.shaped(at => natural_height(at + region))
}

// Winding ridges run roughly north and south, each with a long back and a steep eastern face.
fn natural_height(at: Vec2) -> F32 {
  meander = noise(at * 0.028) * 26 + sin(at.y * 0.15 + noise(at * 0.02) * 9) * 2.6
  across = fract((at.x + at.y * 0.22 + meander) / 30)
  profile = rounded_min(across / 0.62, (1 - across) / 0.38)
  peak = mix(4.2, 6.6, smoothstep(0.2, 0.8, noise(at * 0.045 + 40)))
  profile * profile * (1.25 - profile * 0.25) * peak + noise(at * 0.07) * 0.8
}

// A crest that's sharper than the grid would look jagged.
fn rounded_min(a: F32, b: F32) -> F32 { (a + b - vec2(a - b, 0.05).length()) / 2 }

fn center_of(column: Int, row: Int) -> Vec2 { (vec2(F32(column), F32(row)) + 0.5) / cells_per_unit }

// Blends the four nearest cells. Beyond the field, the sand stays as high as it was at the edge.
pub fn Dunes.height_at(self, at: Vec2) -> F32 {
  place = (at * cells_per_unit - 0.5).max(Vec2.zero()).min(vec2(columns - 1, rows - 1))
  (column, row) = (place.x.to_int_clamped(0, columns - 2), place.y.to_int_clamped(0, rows - 2))
  (cell, rightward) = (row * columns + column, place.x - F32(column))
  upper = mix(@heights[cell], @heights[cell + 1], rightward)
  lower = mix(@heights[cell + columns], @heights[cell + columns + 1], rightward)
  mix(upper, lower, place.y - F32(row))
}

pub fn Dunes.suits_grass_at(self, at: Vec2) -> Bool { @height_at(at) < highest_grass }

// Points uphill, and is as long as the sand is steep.
pub fn Dunes.slope_at(self, at: Vec2) -> Vec2 {
  (east, south) = (vec2(0.5, 0), vec2(0, 0.5))
  vec2(
    @height_at(at + east) - @height_at(at - east),
    @height_at(at + south) - @height_at(at - south),
  )
}

pub fn Dunes.exposure_at(self, at: Vec2, downwind: Vec2) -> F32 {
  exposure(at, downwind, place => @height_at(place))
}

// How much of the wind reaches a place, from 0 to 1. The wind is strongest where it squeezes over a
// high crest that lies across it, and hardly reaches the lee of a dune.
fn exposure(at: Vec2, downwind: Vec2, height_at: fn(Vec2) -> F32) -> F32 {
  here = height_at(at)
  prominence = here * 2 - height_at(at - downwind * 2) - height_at(at + downwind * 2)
  open_wind = 0.035 + here / tallest * 0.265 + smoothstep(0, 3.2, prominence) * 0.7
  open_wind * (1 - shelter(at, downwind, height_at) * 0.8)
}

// How deep a place lies in the lee of higher sand, from 0 to 1.
pub inline fn shelter(at: Vec2, downwind: Vec2, height_at: fn(Vec2) -> F32) -> F32 {
  here = height_at(at)
  near_rise = (height_at(at - downwind * 2) - here) / 2
  middle_rise = (height_at(at - downwind * 5) - here) / 5
  far_rise = (height_at(at - downwind * 9) - here) / 9
  smoothstep(0, 0.45, max(near_rise, max(middle_rise, far_rise)))
}

// ## Sculpting

pub data Stroke { from: Vec2, to: Vec2, raises: Bool }

const brush_radius = 11.0

// A stroke moves the sand this share of the way to its shape, however fast it was drawn. Every
// figure that follows a stroke depends on the last digit.
const stroke_share: F32 = 0.98500443

// Makes a whole stroke at once. Returns the middle of each cell that it has made low enough for
// grass.
pub fn Dunes.sculpt(edit self, stroke: Stroke) -> List<Vec2> {
  first = (stroke.from.min(stroke.to) - brush_radius) * cells_per_unit
  last = (stroke.from.max(stroke.to) + brush_radius) * cells_per_unit
  var opened = List<Vec2>()
  for row in first.y.to_int_clamped(0, rows)..last.y.to_int_clamped(0, rows) {
    for column in first.x.to_int_clamped(0, columns)..last.x.to_int_clamped(0, columns) {
      edit height = @heights[row * columns + column]
      at = center_of(column, row)
      moved = mix(height, stroke.shaped_height(at, height), stroke_share)
      if moved < highest_grass <= height { opened.push(at) }
      height = moved
    }
  }

  @edits += 1
  opened
}

// A ridge has a crest along the stroke, higher than any natural one. A hollow is a round trough.
fn Stroke.shaped_height(self, at: Vec2, height: F32) -> F32 {
  outward = min(vec2(shapes.to_segment(at, @from, @to), 0.4).length() / brush_radius, 1)
  if not @raises { return min(height, tallest * smoothstep(0.1, 1, outward)) }
  max(height, tallest * (1 - outward) * (1 - outward * 0.6))
}
