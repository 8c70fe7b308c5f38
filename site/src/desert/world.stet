// The whole desert, moved on one step at a time. It knows nothing of the page or the GPU.
import ./air { Air }
import ./day
import ./dunes { Dunes }
import ./wind { Wind }

pub type World {
  pub dunes: Dunes,
  pub wind: Wind,
  pub readonly air: Air,
  pub readonly steps: Int = 0,
}

pub fn World.new(seed: u32) -> World { World { dunes: Dunes(seed), wind: Wind(0.2), air: Air() } }

pub fn World.time(self) -> F32 { day.time_at(@steps) }

pub fn World.step(edit self) {
  @steps += 1
  @wind.blow(edit @air, @steps)
}

pub fn World.run_for(edit self, seconds: Int) {
  for _ in 0..seconds * day.steps_per_second { @step() }
}
