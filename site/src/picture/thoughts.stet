// A ring around the beetle that's being watched, and dotted lines to the stances that it weighed.
import gpu
import graphics { RenderPass }
import shading { Quad, Rgb, Rgba, Vec2, abs, fract, mix, rgb, step }
import ../desert/beetle { Beetle }
import ../shapes { to_segment }
import ./scene { Scene }

// A ring gives off `light`, which comes out on the screen as `shown`.
pub table Ring | meaning: Str                       | light: Rgb           | shown: Literal {
  watched      | "Gold: this beetle and its streak" | rgb(3, 1.6, 0.3)     | "#fef79e"
  chosen       | "Green: where it's going"          | rgb(0.3, 2.5, 0.8)   | "#9efddb"
  refused      | "Red: a stance it passed up"       | rgb(1.8, 0.08, 0.07) | "#f9534d"
}

// A dark edge sets a red ring off from the streak, and from sunlit sand.
const edge = rgb(0.02, 0.005, 0.015)

data Mark { from: Vec2, to: Vec2, radius: F32, color: Rgb, edging: F32 = 0 }

pub fn draw(edit pass: RenderPass, beetle: Beetle, scene: Scene) {
  from = beetle.body.at - beetle.pose.stride * scene.lag
  var marks: List<Mark> = [Mark { from, to: from, radius: 1.2, color: Ring.watched.light }]
  if beetle.body.activity is :climbing(trip) {
    marks.push(Mark { from, to: trip.goal, radius: 0.5, color: Ring.chosen.light })
  }

  if beetle.body.activity is :drinking {
    for offer in beetle.offers.filter(offer => (offer.goal - from).length() > 1.2) {
      marks.push(Mark {
        from,
        to: offer.goal,
        radius: 0.3,
        color: Ring.refused.light,
        edging: 0.95,
      })
    }
  }

  pass.draw_quads(
    gpu.Buffer.of(marks),
    :alpha,
    mark => mark.quad(),
    (pixel, mark) => mark.color_at(pixel.position_2d(), scene),
  )
}

fn Mark.quad(self) -> Quad {
  Quad.rectangle((@from + @to) / 2, (@to - @from).abs() + 3, 0)
}

fn Mark.color_at(self, at: Vec2, scene: Scene) -> Rgba {
  (from_end, from_start) = ((at - @to).length(), (at - @from).length())
  ring = scene.coverage(abs(from_end - @radius) - scene.pixel)
  dashes = step(fract(from_end * 2.5), 0.4) * step(@radius, from_end) * step(1.2, from_start)
  line = scene.coverage(to_segment(at, @from, @to) - scene.pixel * 0.6) * dashes
  dark = scene.coverage(abs(from_end - @radius) - scene.pixel * 2.5) * @edging
  lit = max(ring, line * 0.6)
  alpha = mix(dark, 1, lit)
  edge.mix(@color, lit / max(alpha, 0.001)).with_alpha(alpha)
}
