// Everything that a beetle can sense or change, apart from itself.
import ./air { Air }
import ./crowd { Crowd }
import ./day
import ./dice { Dice }
import ./dunes { Dunes }
import ./meadow { Meadow }
import ./wind { Wind }

// `bodies` has every beetle that's above ground, and `claims` has the stances that are spoken for.
pub data Habitat {
  dunes: Dunes,
  wind: Wind,
  air: Air,
  meadow: Meadow,
  dice: Dice,
  bodies: Crowd = Crowd(),
  claims: Crowd = Crowd(),
  steps: Int = 0,
}

pub fn Habitat.time(self) -> F32 { day.time_at(@steps) }
