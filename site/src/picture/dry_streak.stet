// The watched beetle's own streak. The fog is too faint over a lee slope to show it, and a row's
// streaks run together, so it's marked with a band of gold.
import gpu
import graphics { RenderPass }
import shading { Quad, Rgba, Vec2, mix, rgb, saturate, smoothstep }
import ../desert/air { Air }
import ../desert/beetle { Beetle }
import ../desert/field
import ../shapes { to_segment }
import ./scene { Scene }
import ./thoughts { Ring }

const half_width = 0.35

// A dark edge sets it off from sunlit sand.
const edge = rgb(0.03, 0.01, 0.02)

// A stretch on the field. The more drops it lacks, the greater its `strength`, which is up to 1.
data Stretch { from: Vec2, to: Vec2, strength: F32 }

pub fn draw(edit pass: RenderPass, beetle: Beetle, sky: Air, scene: Scene) {
  if beetle.body.activity is not :drinking { return }
  stretches = beetle.streak.still_dry(sky).map(sip => Stretch {
    from: sip.from + scene.drift,
    to: sip.to + scene.drift,
    strength: mix(0.6, 1, saturate(F32(sip.drops) / 150)),
  })

  if stretches.is_empty() { return }
  var low = beetle.body.at, high = beetle.body.at
  for stretch in stretches {
    (low, high) = (low.min(stretch.from), high.max(stretch.from))
  }

  (band, start) = (gpu.Buffer.of(stretches), beetle.body.at)
  pass.draw_quads(
    gpu.Buffer.of([Quad.rectangle((low + high) / 2, high - low + 4, 0)]),
    :alpha,
    quad => quad,
    (pixel, _) => color_at(pixel.position_2d(), band.items(), start, scene),
  )
}

fn color_at(at: Vec2, band: [Stretch], start: Vec2, scene: Scene) -> Rgba {
  var nearest: F32 = 100, strength: F32 = 0
  for stretch in band {
    distance = to_segment(at, stretch.from, stretch.to)
    if distance < nearest { (nearest, strength) = (distance, stretch.strength) }
  }

  color = edge.mix(Ring.watched.light * 0.5, scene.coverage(nearest - half_width * 0.8))
  tail = smoothstep(11, 6, (at - start).length())
  color.with_alpha(
    scene.coverage(max(nearest - half_width, field.beyond(at))) * strength * tail * 0.72
  )
}
