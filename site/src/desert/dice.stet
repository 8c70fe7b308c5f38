// Random numbers that a seed repeats. std's generator needs 64-bit sums, which a browser does
// slowly.
import math { tau }
import shading { Vec2, direction, mix, random, sqrt, vec2 }
import ./field

pub type Dice { count: u32 }

pub fn Dice.new(seed: u32) -> Dice { Dice { count: seed *% 2_654_435_761 } }

pub fn Dice.between(edit self, low: F32, high: F32) -> F32 {
  @count = @count +% 1
  mix(low, high, random(@count))
}

pub fn Dice.chance(edit self, odds: F32) -> Bool { @between(0, 1) < odds }

pub fn Dice.below(edit self, limit: Int) -> Int {
  @between(0, F32(limit)).to_int_clamped(0, limit - 1)
}

pub fn Dice.heading(edit self) -> Vec2 { direction(@between(0, tau)) }

pub fn Dice.near(edit self, center: Vec2, radius: F32) -> Vec2 {
  distance = sqrt(@between(0, 1)) * radius
  field.confine(center + @heading() * distance)
}

pub fn Dice.anywhere(edit self) -> Vec2 {
  x = @between(2, field.width - 2)
  vec2(x, @between(2, field.height - 2))
}
