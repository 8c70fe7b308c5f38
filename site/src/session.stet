// The world that the page shows, and all that the viewer can do to it. It's kept off the GPU, so
// it outlasts the loss of one.
import shading { Vec2 }
import ./desert/day
import ./desert/dunes { Stroke }
import ./desert/trial { Trial }
import ./desert/world { World }

pub table Pace | speed: F32 {
  paused       | 0
  steady       | 1
  hurried      | 4
}

pub var seed: u32 = 1
pub var trial = Trial(World.at_opening(1))
pub var pace = Pace.steady

var unspent: F32 = 0

pub fn advance(seconds: F32) {
  // A slow machine lets the world fall behind, or each frame would take longer than the last.
  @unspent += min(seconds * @pace.speed, 0.25)
  while @unspent >= day.step_seconds {
    @trial.step()
    @unspent -= day.step_seconds
  }
}

// How much of the last step is still to be shown, from 0 to 1.
pub fn lag() -> F32 { 1 - @unspent / day.step_seconds }

pub fn sculpt(stroke: Stroke) { @trial.sculpt(stroke) }

pub fn turn_wind(angle: F32) { @trial.turn_wind(angle) }

pub fn send(id: Int, to: Vec2) { @trial.send(id, to) }

pub fn toggle_pace(chosen: Pace) {
  @pace = if @pace == chosen { :steady } else { chosen }
}

pub fn start_afresh() {
  @seed = @seed +% 1 +% u32(Random.below(1_000_000))
  @trial = Trial(World.at_opening(@seed))
}
