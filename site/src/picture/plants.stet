// Tufts of grass, and their seeds.
import gpu
import graphics { RenderPass }
import shading { Quad, Rgb, Rgba, Vec2, abs, direction, random, rgb, sin, vec2, vec3 }
import ../desert/day
import ../desert/meadow { Seed, Tuft }
import ../shapes { outside_ellipse }
import ./relief { Relief }
import ./scene { Scene }

const blades_per_tuft = 22
const golden_angle = 2.4
const sage = rgb(0.13, 0.24, 0.09)
const straw = rgb(0.75, 0.7, 0.3)
const husk = rgb(1.3, 1.25, 0.8)
const kernel = rgb(0.3, 0.1, 0.03)

fn light_on(at: Vec2, land: Relief, scene: Scene) -> Rgb {
  scene.light.falling_on(vec3(0, 0, 1), land.unshaded(at, scene.light) * 1.2)
}

// ## Grass

// `span` runs from the root to the tip, and `bow` is how far the blade curves to one side.
data Blade { root: Vec2, span: Vec2, bow: F32, dryness: F32 }

pub fn draw_grass(edit pass: RenderPass, tufts: [Tuft], land: Relief, scene: Scene) {
  blades = gpu.Buffer.of(
    List.filled_by(
      tufts.size * blades_per_tuft,
      k => Blade.of(tufts[k / blades_per_tuft], k, scene),
    )
  )
  pass.draw_quads(
    blades,
    :multiply,
    blade => blade.shadow(scene).quad(),
    (pixel, blade) => {
      scene.light.shadow(
        blade.coverage(pixel.uv, scene) * land.unshaded(pixel.position_2d(), scene.light) * 0.4
      )
    },
  )
  pass.draw_quads(
    blades,
    :alpha,
    blade => blade.quad(),
    (pixel, blade) => {
      color = scene.light.seen(sage.mix(straw, pixel.uv.x * blade.dryness))
      (color * light_on(blade.root, land, scene)).with_alpha(blade.coverage(pixel.uv, scene))
    },
  )
}

fn Blade.of(tuft: Tuft, number: Int, scene: Scene) -> Blade {
  luck = random(number)
  gust = 0.55 + sin(scene.time * 2.4 - tuft.at.dot(scene.downwind) * 0.2 + luck * 2) * 0.2
  lean = direction(F32(number) * golden_angle) * (0.6 + luck) + scene.downwind * gust
  size = tuft.vigor * (0.7 + random(number / blades_per_tuft) * 0.8)
  Blade { root: tuft.at, span: lean * size, bow: scene.downwind.cross(lean) * 0.16, dryness: luck }
}

fn Blade.shadow(self, scene: Scene) -> Blade {
  Blade {
    ..self,
    span: @span - scene.light.bearing * (@span.length() * 0.5 / max(scene.light.rise, 0.25)),
  }
}

// The quad is one unit wide.
fn Blade.quad(self) -> Quad {
  Quad {
    center: @root + @span / 2,
    across: @span / 2,
    down: @span.perpendicular().normalize_or_zero() / 2,
  }
}

fn Blade.coverage(self, uv: Vec2, scene: Scene) -> F32 {
  scene.coverage(abs(uv.y - 0.5 - @bow * 4 * uv.x * (1 - uv.x)) - (0.8 - uv.x) * 0.08)
}

// ## Seeds

data Grain { at: Vec2, facing: Vec2, size: F32 }

pub fn draw_seeds(edit pass: RenderPass, seeds: [Seed], land: Relief, scene: Scene) {
  var grains = List<Grain>()
  for slot, seed in seeds {
    if seed.bites == 0 { continue }
    grains.push(Grain {
      at: seed.at - seed.velocity * (scene.lag * day.step_seconds),
      facing: direction(F32(slot) + (seed.at.x + seed.at.y) * 2),
      size: 0.14 + F32(seed.bites) / meadow.bites_per_seed * 0.16,
    })
  }

  pass.draw_quads(
    gpu.Buffer.of(grains),
    :alpha,
    grain => Quad.square(grain.at, 0.5),
    (pixel, grain) => {
      grain.color_at(pixel.position_2d(), light_on(grain.at, land, scene), scene)
    },
  )
}

// A seed is a pale husk, with a dark edge on the side away from the light.
fn Grain.color_at(self, at: Vec2, light: Rgb, scene: Scene) -> Rgba {
  on_husk = @coverage(at, scene)
  on_edge = @coverage(at + scene.light.bearing * 0.09, scene)
  (kernel.mix(husk, on_husk) * light).with_alpha(
    max(on_husk, on_edge * 0.8) * (1 - scene.light.night * 0.65)
  )
}

fn Grain.coverage(self, at: Vec2, scene: Scene) -> F32 {
  scene.coverage(outside_ellipse((at - @at).rotate(@facing), vec2(1, 0.4) * @size))
}
