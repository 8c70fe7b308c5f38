// The stretch of desert that's simulated. Its unit of length is about that of a beetle.
import shading { Vec2, vec2 }

pub const width = 120
pub const height = 75
pub const size = vec2(width, height)
pub const center = size / 2

pub fn has(at: Vec2) -> Bool { 0 <= at.x <= width and 0 <= at.y <= height }

// How far a place is past the nearest edge, which is negative inside the field.
pub fn beyond(at: Vec2) -> F32 {
  past = (at - center).abs() - center
  max(past.x, past.y)
}

// The nearest place where a whole beetle fits inside the field.
pub fn confine(at: Vec2) -> Vec2 { at.max(vec2(2, 2)).min(size - 2) }
