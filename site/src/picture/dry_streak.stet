// The watched beetle's own streak. The fog is too faint over a lee slope to show it, and a row's
// streaks run together, so it's marked with a band like gold glass.
import gpu
import graphics { RenderPass }
import shading { Quad, Vec2, abs, mix, rgb, saturate, smoothstep }
import ../desert/air { Air }
import ../desert/beetle { Beetle }
import ../desert/day
import ../desert/field
import ../shapes { to_segment }
import ./scene { Scene }
import ./thoughts { Ring }

const half_width = 0.35

// The sand's own light is multiplied by this, so its ripples and tracks show through. Sunlit sand
// takes less, or it would glare.
const tint_by_night = rgb(4.8, 2.8, 0.45)
const tint_by_day = rgb(1.3, 1.4, 0.6)

// A thin rim keeps it plain, by being lighter than the sand at night and darker by day.
const rim_by_day = rgb(0.12, 0.05, 0)

// A stretch on the field. The more drops it lacks, the greater its `strength`, which is up to 1.
data Stretch { from: Vec2, to: Vec2, strength: F32 }

pub fn draw(edit pass: RenderPass, beetle: Beetle, sky: Air, scene: Scene) {
  if beetle.body.activity is not :drinking { return }
  stretches = beetle.streak.still_dry(sky).map(sip => Stretch {
    from: sip.from + scene.drift,
    to: sip.to + scene.drift,
    strength: mix(0.6, 1, saturate(F32(sip.drops) / 150)),
  })

  if stretches.is_empty() { return }
  var low = beetle.body.at, high = beetle.body.at
  for stretch in stretches {
    (low, high) = (low.min(stretch.from), high.max(stretch.from))
  }

  (band, start) = (gpu.Buffer.of(stretches), beetle.body.at)
  daylight = smoothstep(day.first_light - 10, day.fog_thins, scene.time)
  tint = tint_by_night.mix(tint_by_day, daylight)
  rim = (Ring.watched.light * 0.3).mix(rim_by_day, smoothstep(0.8, 1, daylight))
  quads = gpu.Buffer.of([Quad.rectangle((low + high) / 2, high - low + 4, 0)])
  pass.draw_quads(
    quads,
    :multiply,
    quad => quad,
    (pixel, _) => {
      (outside, strength) = measure(pixel.position_2d(), band.items(), start)
      rgb(1, 1, 1).mix(tint, scene.coverage(outside) * strength).opaque()
    },
  )

  pass.draw_quads(
    quads,
    :alpha,
    quad => quad,
    (pixel, _) => {
      (outside, strength) = measure(pixel.position_2d(), band.items(), start)
      rim.with_alpha(scene.coverage(abs(outside) - scene.pixel * 0.5) * strength)
    },
  )
}

// How far a place is outside the band, and how strong the band is beside it.
fn measure(at: Vec2, band: [Stretch], start: Vec2) -> (F32, F32) {
  var nearest: F32 = 100, strength: F32 = 0
  for stretch in band {
    distance = to_segment(at, stretch.from, stretch.to)
    if distance < nearest { (nearest, strength) = (distance, stretch.strength) }
  }

  tail = smoothstep(11, 6, (at - start).length())
  (max(nearest - half_width, field.beyond(at)), strength * tail)
}
