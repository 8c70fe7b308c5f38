// Simple landscapes for the other tests.
import shading { abs, vec2 }
import ./dunes { Dunes }

pub const eastward = vec2(1, 0)
pub const westward = vec2(-1, 0)
pub const southward = vec2(0, 1)

pub fn plain() -> Dunes { Dunes.shaped(_ => 0) }

// One straight ridge runs north and south. Its crest is at x = 60, and its feet are at 52 and 68.
pub fn lone_ridge() -> Dunes { Dunes.shaped(at => max(6 - abs(at.x - 60) * 0.75, 0)) }
