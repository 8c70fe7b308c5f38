// The stitched tracks. There are tens of thousands of stitches and none ever changes, so each full
// batch is sent to the GPU just once.
import gpu
import graphics { Frame, RenderPass, Texture }
import shading {
  Camera2d, Quad, Rgb, Rgba, Vec2, abs, gray, rgb, sign, smoothstep, transparent, vec2, white,
}
import ../desert/tracks { Stitch, Tracks, lifetime_steps }
import ../shapes { to_segment }
import ./scene { Scene }

const batch_size = 2048
const dent = rgb(0.36, 0.3, 0.4)

// The batches end just before the stitch whose number is `sent`.
pub type Footprints { batches: List<gpu.Buffer<Stitch>> = [], sent: Int = 0 }

pub fn Footprints.new() -> Footprints { Footprints {} }

pub fn Footprints.catch_up(edit self, trails: Tracks) {
  while @unsent(trails).size >= batch_size {
    waiting = @unsent(trails)
    @sent = trails.made - waiting.size + batch_size
    @batches.push(gpu.Buffer.of(waiting[..batch_size]))
  }

  while @batches.size > trails.stitches.size.ceil_div(batch_size) { _ = @batches.remove(0) }
}

fn Footprints.unsent(self, trails: Tracks) -> List<Stitch> {
  trails.stitches[max(trails.stitches.size - (trails.made - @sent), 0)..]
}

// A picture of how deeply the sand in view is dented, from 0 to 1.
pub fn Footprints.depths(
  self,
  edit frame: Frame,
  view: Camera2d,
  trails: Tracks,
  step: Int,
  scene: Scene,
) -> Texture {
  frame.render_to_texture(frame.width, frame.height, transparent, (edit pass) => {
    pass.camera = view
    for batch in @batches { draw_batch(edit pass, batch, u32.wrap(step), scene) }
    draw_batch(edit pass, gpu.Buffer.of(@unsent(trails)), u32.wrap(step), scene)
  })
}

// What to multiply the sand by, where it's dented this deeply.
pub fn tint(depth: F32) -> Rgb { white.mix(dent, depth) }

fn draw_batch(edit pass: RenderPass, batch: gpu.Buffer<Stitch>, step: u32, scene: Scene) {
  pass.draw_quads(
    batch,
    :premultiplied,
    stitch => Quad.square(stitch.at, 0.5),
    (pixel, stitch) => depth_at(pixel.position_2d(), stitch, step, scene),
  )
}

// The two prints slant like a herringbone, and one is half a pace ahead of the other. Each foot
// also scuffs out the older prints around it, which is the alpha, so tracks can't pile up.
fn depth_at(at: Vec2, stitch: Stitch, step: u32, scene: Scene) -> Rgba {
  aside = stitch.facing.cross(at - stitch.at)
  point = vec2(stitch.facing.dot(at - stitch.at) + sign(aside) * 0.125, abs(aside))
  on_print = scene.coverage(to_segment(point, vec2(0.06, 0.2), vec2(-0.06, 0.28)) - 0.045)
  freshness = max(1 - F32(step -% stitch.step) / lifetime_steps, 0)
  scuff = smoothstep(0.23, 0.17, (point - vec2(0, 0.24)).length())
  gray(on_print * freshness).with_alpha(max(on_print, scuff))
}
