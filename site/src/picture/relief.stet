// Maps of the dunes' shape and shade, which the other shaders read.
import gpu
import graphics { Frame, Grid, Texture }
import shading { Rgba, Vec2, Vec3, floor, rgb, rgba, transparent, vec2, vec3 }
import ../desert/dunes
import ../desert/field
import ./light { Light }

const texels_per_unit = 6
const shade_texels_per_unit = 4
const skyline_samples = 20

// `skyline` is the slope up to whatever sand stands highest toward the light, and `shelter` is how
// deep the place lies in a lee.
pub data Ground { height: F32, slope: Vec2, skyline: F32, shelter: F32 }

pub data Relief { shape: Texture, shade: Texture }

pub inline fn Relief.at(self, at: Vec2) -> Ground {
  (shape, shade) = (@shape.sample(at / field.size), @shade.sample(at / field.size))
  Ground { height: shape.r, slope: shape.gb(), skyline: shade.r, shelter: shade.g }
}

// How much of the beam gets past the dunes to a place, from 0 to 1.
pub inline fn Relief.unshaded(self, at: Vec2, light: Light) -> F32 {
  light.clearing(@shade.sample(at / field.size).r)
}

pub fn blank_shape() -> Texture {
  graphics.create_writable_texture(field.width * texels_per_unit, field.height * texels_per_unit)
}

// Fills `shape` with the sand's heights and slopes.
pub fn survey(sand: [F32], shape: Texture) {
  heights = gpu.Buffer.of(sand)
  shape.fill((column, row) => {
    at = (vec2(F32(column), F32(row)) + 0.5) / texels_per_unit
    smooth_surface(heights.items(), at * dunes.cells_per_unit - 0.5)
  })
}

// A cubic spline through sixteen cells has a smooth slope, so the grid doesn't show in low light.
fn smooth_surface(heights: [F32], place: Vec2) -> Rgba {
  var sum = Vec3.zero()
  for down in 0..4 {
    for across in 0..4 {
      cell = place.map(floor) + vec2(F32(across), F32(down)) - 1
      (x, y) = (spline(place.x - cell.x), spline(place.y - cell.y))
      index = cell.y.to_int_clamped(0, dunes.rows - 1) * dunes.columns
        + cell.x.to_int_clamped(0, dunes.columns - 1)
      sum += vec3(x.weight * y.weight, x.slope * y.weight, x.weight * y.slope) * heights[index]
    }
  }

  rgba(sum.x, sum.y * dunes.cells_per_unit, sum.z * dunes.cells_per_unit, 1)
}

data Spline { weight: F32, slope: F32 }

fn spline(offset: F32) -> Spline {
  (outer, inner) = (max(2 - offset.abs(), 0), max(1 - offset.abs(), 0))
  Spline {
    weight: (outer.powi(3) - 4 * inner.powi(3)) / 6,
    slope: (4 * inner.powi(2) - outer.powi(2)) * offset.sign() / 2,
  }
}

// Works out the shadows and lees, which move with the light and the wind.
pub fn Relief.new(edit frame: Frame, shape: Texture, bearing: Vec2, downwind: Vec2) -> Relief {
  (width, height) = (field.width * shade_texels_per_unit, field.height * shade_texels_per_unit)
  shade = frame.render_to_texture(width, height, transparent, (edit pass) => pass.fill(pixel => {
    at = pixel.uv * field.size
    shelter = dunes.shelter(at, downwind, place => shape.sample(place / field.size).r)
    rgb(skyline(shape, at, bearing), shelter, 0)
  }))

  Relief { shape, shade }
}

// The samples spread out with distance, where shadows are softer anyway.
fn skyline(shape: Texture, at: Vec2, bearing: Vec2) -> F32 {
  here = shape.sample(at / field.size).r
  var steepest: F32 = -1
  for sample in 1..=skyline_samples {
    distance = F32(sample) * (0.3 + F32(sample) * 0.035)
    rise = shape.sample((at + bearing * distance) / field.size).r - here
    steepest = max(steepest, rise / distance)
  }

  steepest
}
