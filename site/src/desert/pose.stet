// How a beetle holds itself. No rule depends on it.
import math { pi }
import shading { Vec2, direction, mix, saturate }
import ./body { Body }
import ./day { step_seconds }
import ./wind

// `stride` is how far the beetle moved in the last step, and `walked` is how far it ever has.
// `headstand`, `depth` in the sand and the `dew` on its back all run from 0 to 1. `flow` is the
// drops that it has lately been collecting each second.
pub data Pose {
  angle: F32,
  stride: Vec2 = Vec2.zero(),
  walked: F32 = 0,
  headstand: F32 = 0,
  depth: F32 = 1,
  dew: F32 = 0,
  flow: F32 = 0,
}

const flow_for_full_dew = 800.0

pub fn Pose.facing(self) -> Vec2 { direction(@angle) }

// Eases toward whatever the body did in one step.
pub fn Pose.follow(edit self, before: Body, after: Body, wind_angle: F32) {
  @stride = after.at - before.at
  @walked += @stride.length()
  is_drinking = after.activity is :drinking
  if is_drinking { @turn_toward(wind_angle + pi, 0.15) }
  if @stride.length() > 0.01 { @turn_toward(@stride.y.atan2(@stride.x), 0.3) }

  @headstand = mix(@headstand, if is_drinking { 1 } else { 0 }, 0.12)
  @depth =
    saturate(@depth + (if after.activity is :buried { step_seconds } else { -2 * step_seconds }))
  @flow = mix(@flow, F32(max(after.water - before.water, 0)) / step_seconds, 0.06)
  @dew = mix(@dew, saturate(@flow / flow_for_full_dew), 0.015)
}

fn Pose.turn_toward(edit self, angle: F32, share: F32) {
  @angle += wind.turn_between(@angle, angle) * share
}
