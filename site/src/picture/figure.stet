// A beetle as it's drawn. Its shapes are in its own frame, where x runs toward its head.
import math { pi }
import shading {
  Quad, Rgb, Rgba, Vec2, Vec3, abs, exp, floor, fract, mix, noise, random, rgb, saturate, sign, sin,
  smoothstep, sqrt, vec2, white,
}
import ../desert/beetle { Beetle }
import ../desert/body
import ./scene { Scene }
import ../shapes { outside_ellipse, to_segment }

const water = rgb(0.55, 0.85, 1)

// `fullness` runs from 0 to 1, and `quirk` is a number in that range that's the beetle's own.
pub data Figure {
  at: Vec2,
  facing: Vec2,
  size: F32,
  gait: F32,
  headstand: F32,
  depth: F32,
  dew: F32,
  fullness: F32,
  quirk: F32,
}

// `lag` is how much of the last step is still to be shown, so that motion is smooth between steps.
pub fn Figure.of(beetle: Beetle, lag: F32) -> Figure {
  (pose, quirk) = (beetle.pose, random(beetle.id))
  Figure {
    at: beetle.body.at - pose.stride * lag,
    facing: pose.facing(),
    size: mix(0.95, 1.15, quirk) * (1 - pose.depth * 0.4),
    gait: (pose.walked - pose.stride.length() * lag) * 7 + pose.depth * 30,
    headstand: pose.headstand,
    depth: pose.depth,
    dew: pose.dew,
    fullness: F32(beetle.body.water) / body.most_water,
    quirk,
  }
}

fn Figure.unturn(self, offset: Vec2) -> Vec2 { vec2(offset.dot(@facing), @facing.cross(offset)) }

// ## The beetle

pub fn Figure.quad(self) -> Quad { Quad.square(@at, @size * 1.25) }

pub fn Figure.color_at(self, at: Vec2, unshaded: F32, scene: Scene) -> Rgba {
  point = @unturn(at - @at) / @size
  (back, back_radii) = (point - vec2(@headstand * 0.1 - 0.18, 0), @back_radii())
  on_back = scene.coverage(outside_ellipse(back, back_radii))
  on_limbs = scene.coverage(min(@outside_head(point), @outside_legs(point)))

  // The dew runs down to its mouth, and gathers there in one drop.
  (drop, drop_radius) = (point - vec2(0.56, 0), 0.1 + @fullness * 0.17)
  on_drop = scene.coverage(drop.length() - drop_radius) * @headstand * smoothstep(0.05, 0.4, @dew)
  color = (scene.light.sky * 0.03)
    .mix(@shell(back / back_radii, unshaded, scene), on_back)
    .mix(droplet((drop / drop_radius).rotate(@facing), scene), on_drop * 0.9)
  color.with_alpha(max(on_drop, max(on_back, on_limbs)) * smoothstep(1, 0.4, @depth))
}

// A raised back looks shorter from above, and one that's full of water is plumper.
fn Figure.back_radii(self) -> Vec2 {
  vec2(0.46 - @headstand * 0.04, 0.29 + @fullness * 0.05 + @headstand * 0.03)
}

fn Figure.outside_head(self, point: Vec2) -> F32 {
  half = vec2(point.x + @headstand * 0.05, abs(point.y))
  collar = outside_ellipse(half - vec2(0.32, 0), vec2(0.15, 0.21))
  head = outside_ellipse(half - vec2(0.49, 0), vec2(0.11, 0.12))
  feeler = to_segment(half, vec2(0.55, 0.07), vec2(0.8, 0.25 + sin(@gait * 0.4) * 0.05)) - 0.006
  min(collar, min(head, feeler))
}

// Three legs swing forward while the other three push. In a headstand, the hind pair straighten.
fn Figure.outside_legs(self, point: Vec2) -> F32 {
  half = vec2(point.x, abs(point.y))
  var nearest: F32 = 1
  for pair in 0..3 {
    rearward = F32(pair)
    swing = sin(@gait + rearward * pi) * sign(point.y) * 0.17 * (1 - @headstand)
    hip = vec2(0.28 - rearward * 0.2, 0.12)
    knee = vec2(0.42 - rearward * 0.42 + swing * 0.5, 0.38 + rearward * (0.06 - @headstand * 0.04))
    foot = vec2(0.68 - rearward * 0.8 + swing, 0.75 - abs(rearward - 1) * 0.22)
    nearest =
      min(nearest, min(to_segment(half, hip, knee) - 0.022, to_segment(half, knee, foot) - 0.01))
  }

  nearest
}

// `spot` is a place on the back, within a circle of radius 1.
fn Figure.shell(self, spot: Vec2, unshaded: F32, scene: Scene) -> Rgb {
  normal = dome(spot.rotate(@facing))
  halfway = (scene.light.toward_source() + Vec3.of(Vec2.zero(), 1)).normalize_or_zero()
  ribs = 1
    - smoothstep(0.5, 0, abs(sin(spot.y * 9 * (1 + spot.x * spot.x * 0.4)))) * 0.5
      * scene.resolves(0.1)
  gloss = scene.light.beam * (saturate(normal.dot(halfway)).powi(24) * unshaded * 0.4)
  sheen = scene.light.sky * (0.02 + normal.z.powi(4) * 0.07)
  bead = (spot * 2.2 + @quirk).map(fract) - 0.5
  bead_radius = @dew * (0.08 + noise((spot * 2.2 + @quirk).map(floor) + floor(@quirk * 99)) * 0.26)
  on_bead = smoothstep(0.05, -0.05, bead.length() - bead_radius) * @dew
    * mix(0.08, 0.8, scene.resolves(0.12))
  ((gloss + sheen) * ribs).mix(droplet(bead.rotate(@facing) * 3, scene), on_bead)
}

fn dome(spot: Vec2) -> Vec3 {
  Vec3.of(spot, sqrt(saturate(1 - spot.length_squared()))).normalize_or_zero()
}

// A drop is a lens: it has a spark on the side toward the light, and glows on the other.
fn droplet(spot: Vec2, scene: Scene) -> Rgb {
  spark = smoothstep(0.4, 0.1, (spot - scene.light.bearing * 0.4).length())
  water * (0.45 + saturate(-spot.dot(scene.light.bearing)) * 0.9) + white * (spark * 2)
}

// ## Its shadow

// Long legs and a low sun throw the shadow well clear, and a headstand throws it farther.
fn Figure.shadow_tip(self, scene: Scene) -> Vec2 {
  @at
    - @facing * 0.2
    - scene.light.bearing * (mix(0.2, 0.5, @headstand) / max(scene.light.rise, 0.2))
}

pub fn Figure.shadow_quad(self, scene: Scene) -> Quad {
  Quad.stroke(@at + @facing * 0.2, @shadow_tip(scene), 0.5)
}

pub fn Figure.shadow_at(self, at: Vec2, unshaded: F32, scene: Scene) -> Rgba {
  distance = to_segment(at, @at + @facing * 0.2, @shadow_tip(scene))
  scene.light.shadow(smoothstep(0.42, 0.16, distance) * (1 - @depth) * unshaded)
}

// ## Its glitter

pub fn Figure.glint_quad(self) -> Quad {
  Quad.square(@at + @facing * (0.56 * @size * @headstand), smoothstep(0.1, 0.3, @dew) * 2.4)
}

// Each wet beetle flashes in its own time, and all of them more brightly once the sun finds them.
pub fn Figure.glint_at(self, uv: Vec2, unshaded: F32, scene: Scene) -> Rgba {
  offset = (uv * 2 - 1).abs()
  flash = (sin(scene.time * (1.1 + @quirk * 1.3) + @quirk * 400) * 0.5 + 0.5).powi(14)
  rays = exp(-offset.x * 55 - offset.y * 4.5) + exp(-offset.y * 55 - offset.x * 4.5)
  halo = exp(offset.length() * -11) * (0.22 + flash * 1.6)
  color = water * (0.4 + scene.light.night * 0.6) + scene.light.beam * unshaded + scene.light.glow
  (color * (rays * flash * 2.2 + halo)).with_alpha(
    @dew * @dew * smoothstep(1, 0.6, offset.length())
  )
}
