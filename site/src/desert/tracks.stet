// The footprints that beetles leave, until the wind wipes them away.
import shading { Vec2, floor }
import ./day
import ./pose { Pose }

pub const lifetime_steps = 45 * day.steps_per_second

const spacing = 0.5

// A pair of footprints, one on each side. `step` is when it was made, and wraps around.
pub data Stitch { at: Vec2, facing: Vec2, step: u32 }

// The oldest stitches come first. `made` counts all that there have ever been.
pub type Tracks { pub readonly stitches: List<Stitch> = [], pub readonly made: Int = 0 }

pub fn Tracks.new() -> Tracks { Tracks {} }

pub fn Tracks.follow(edit self, at: Vec2, pose: Pose, step: Int) {
  overshoot = pose.walked - floor(pose.walked / spacing) * spacing
  if overshoot >= pose.stride.length() { return }
  facing = pose.facing()
  @stitches.push(Stitch { at: at - facing * overshoot, facing, step: u32.wrap(step) })
  @made += 1
}

// Shifting the list takes a while, so it's only done once a second.
pub fn Tracks.fade(edit self, step: Int) {
  if step % day.steps_per_second != 0 { return }
  faded = @stitches.partition_point(stitch => u32.wrap(step) -% stitch.step > lifetime_steps)
  @stitches.remove_range(0, faded)
}

test "a walk leaves two stitches to a unit, which last for 45 seconds" {
  var tracks = Tracks()
  for step in 1..=32 {
    at = shading.vec2(F32(step) / 8, 0)
    tracks.follow(at, Pose { angle: 0, stride: shading.vec2(0.125, 0), walked: at.x }, step)
  }

  tracks.fade(45 * 30)
  expect tracks.stitches.size == 8
  tracks.fade(47 * 30)
  expect tracks.stitches.is_empty()
}
