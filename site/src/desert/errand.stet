// A spot that the viewer has pointed out to a beetle, and what has come of that.
import shading { Vec2 }

// A trip is `cut_short` if it halts before the spot.
pub type Errand = to_weigh(Vec2) | under_way | cut_short | refused(Excuse, was_walking: Bool)

// Why a beetle didn't go. Gains and costs are in drops, and `too_dear` counts what a walker had
// spent.
pub type Excuse =
  | taken
  | too_late
  | full
  | too_far
  | no_gain
  | too_dear(gain: Int, cost: Int)
  | too_dry(cost: Int)
