// The fog. How thick it looks comes from the simulated parcels, and noise only adds the wisps.
import gpu
import graphics { Sampler, Texture }
import shading {
  Rgb, Rgba, Vec2, exp, floor, fract, gray, noise, rgb, smoothstep, transparent, vec2,
}
import ../desert/air { Air }
import ../desert/field
import ../desert/wind
import ./relief { Ground }
import ./scene { Scene }

pub fn blank_sheet() -> Texture {
  graphics.create_writable_texture(air.columns, air.rows, sampler: Sampler { mipmaps: false })
}

// Fills `sheet` with the thickness of each parcel, from 0 to 1.
pub fn survey(sky: Air, sheet: Texture) {
  parcels = gpu.Buffer.of(sky.fog.map(drops => F32(drops) / air.thickest))
  sheet.fill((column, row) => gray(parcels.items()[row * air.columns + column]).opaque())
}

// The color is premultiplied.
pub fn color_at(at: Vec2, ground: Ground, sheet: Texture, scene: Scene) -> Rgba {
  on_sheet = at - scene.drift
  eddy = vec2(noise(on_sheet * 0.13 + scene.time * 0.1), noise(on_sheet * 0.13 + 31)) - 0.5
  thickness = thickness_at(on_sheet + eddy * 0.6, sheet, scene.downwind)
  if thickness < 0.002 { return transparent }

  // Fog leaves the ground at a crest and passes over the lee, so less of it shows there.
  wisp = wisps(at + eddy * 5, scene)
  depth = thickness * thickness * (0.08 + wisp.powi(3) * 3) * (1 - ground.shelter * 0.3)
  color = lit_fog(ground, scene) * (0.75 + wisp * 0.5)
  cover = 1 - exp(-depth)
  (color * (cover + motes(on_sheet + eddy * 1.5, thickness, scene))).with_alpha(cover)
}

// Smearing the parcels along the wind turns a staircase of dried squares into a smooth streak.
fn thickness_at(on_sheet: Vec2, sheet: Texture, downwind: Vec2) -> F32 {
  var sum: F32 = 0
  for k in -1..5 {
    sum += sheet.sample((on_sheet - downwind * (F32(k) * 0.75)) / wind.sheet_size).r
  }

  sum / 6
}

// Round billows, streaked with threads that are drawn out along the wind.
fn wisps(at: Vec2, scene: Scene) -> F32 {
  along = (at - field.center).dot(scene.downwind) - scene.time * wind.speed * 1.2
  across = (at - field.center).cross(scene.downwind)
  noise((at - scene.drift) * 0.11) * 0.5
    + noise(vec2(along * 0.1, across * 0.42)) * 0.33
    + noise(vec2(along * 0.22, across * 1.3)) * 0.17
}

// The fog stands above the sand, so the beam reaches it a little way into each shadow.
fn lit_fog(ground: Ground, scene: Scene) -> Rgb {
  light = scene.light
  unshaded = smoothstep(0.5, -0.3, ground.skyline - light.rise)
  light.beam * (0.07 + unshaded * 0.45) + light.sky * 1.2 + light.glow * 0.6 + rgb(0.17, 0.27, 0.25)
}

// Specks that ride the wind, at most one to a square. They go out where the air has been dried.
fn motes(on_sheet: Vec2, thickness: F32, scene: Scene) -> F32 {
  luck = noise(on_sheet.map(floor))
  offset = on_sheet.map(fract) - vec2(fract(luck * 37), fract(luck * 91)) * 0.5 - 0.25
  distance = vec2(offset.dot(scene.downwind) * 0.4, offset.cross(scene.downwind)).length()
  scene.coverage(distance - 0.025) * smoothstep(0, 0.1, thickness * 0.35 - 0.1 - luck) * 0.8
}
