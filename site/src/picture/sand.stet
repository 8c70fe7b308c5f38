// The sand: red on the crests and pale in the hollows, and combed into ripples.
import math { tau }
import shading { Rgb, Vec2, Vec3, cos, mix, noise, rgb, sin, smoothstep, vec2 }
import ./relief { Ground }
import ./scene { Scene }

const gravel = rgb(0.7, 0.43, 0.23)
const apricot = rgb(0.72, 0.33, 0.15)
const rust = rgb(0.7, 0.24, 0.1)

// Ripples take weeks to form, so they lie across the usual wind and not today's.
const usual_wind = vec2(0.96, 0.28)

pub fn color_at(at: Vec2, ground: Ground, scene: Scene) -> Rgb {
  is_loose = smoothstep(0.3, 1.1, ground.height + noise(at * 0.5) * 0.25)
  color = gravel.mix(apricot, is_loose).mix(rust, smoothstep(1.5, 5.5, ground.height))

  // Sand slides down the steepest faces, which keeps them smooth.
  rippling =
    mix(0.3, 1, is_loose) * smoothstep(1.1, 0.4, ground.slope.length()) * scene.resolves(0.8)
  slope = ground.slope + usual_wind * (ripples(at, ground.height) * rippling * 0.1)
  normal = Vec3.of(slope * -1, 1).normalize_or_zero()
  scene.light.seen(color) * grain(at, scene)
    * scene.light.falling_on(normal, scene.light.clearing(ground.skyline))
}

// Two trains of ripples take over from each other in patches, and fork where they meet.
fn ripples(at: Vec2, height: F32) -> F32 {
  phase =
    (at.dot(usual_wind) + height * 0.3 + noise(at * 0.16) * 2.2 + noise(at * 0.7) * 0.35) * tau
  mix(ripple(phase * 1.1), ripple(phase * 1.37), smoothstep(0.35, 0.65, noise(at * 0.3 + 9)))
}

fn ripple(phase: F32) -> F32 { sin(phase + cos(phase) * 0.5) }

fn grain(at: Vec2, scene: Scene) -> F32 {
  coarse = (noise(at.rotate(vec2(6, 4))) - 0.5) * scene.resolves(0.3)
  fine = (noise(at.rotate(vec2(17, 23))) - 0.5) * scene.resolves(0.08)
  1 + coarse * 0.09 + fine * 0.16
}
