// Distances to simple shapes.
import shading { Vec2, saturate }

pub fn to_segment(point: Vec2, from: Vec2, to: Vec2) -> F32 {
  along = saturate((point - from).dot(to - from) / max((to - from).length_squared(), 1e-6))
  (point - from.mix(to, along)).length()
}

// This is exact enough near the outline, and is negative inside it.
pub fn outside_ellipse(point: Vec2, radii: Vec2) -> F32 {
  ((point / radii).length() - 1) * min(radii.x, radii.y)
}
