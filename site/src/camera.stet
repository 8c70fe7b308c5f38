// The part of the field that the window shows.
import shading { Camera2d, Vec2 }
import ./desert/field

// The field's very edge is kept out of sight, since the sand has no true slope there.
const visible = field.size - 1.5

// The largest part of the field that has the window's shape.
pub fn widest_view(window: Vec2) -> Camera2d {
  size = window * min(visible.x / window.x, visible.y / window.y)
  Camera2d { top_left: field.center - size / 2, size }
}
