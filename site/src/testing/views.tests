// The tests' own working of where a place on the field is in the window. It shares nothing with the
// page's camera, which it checks. A test can't ask what that shows, so it says what it expects.
import shading { Vec2, vec2 }
import ../desert/field

pub const desk = vec2(960, 600)
pub const large_desk = vec2(1280, 800)
pub const phone = vec2(390, 664)
pub const phone_on_its_side = vec2(664, 390)

// A window, in pixels, and the part of the field that fills it.
pub data View { window: Vec2, top_left: Vec2, size: Vec2 }

pub fn View.pixel_of(self, place: Vec2) -> Vec2 { (place - @top_left) / @size * @window }

pub fn View.place_under(self, pixel: Vec2) -> Vec2 { @top_left + pixel / @window * @size }

pub fn View.pixels_per_unit(self) -> F32 { @window.x / @size.x }

// The view that's closer by a factor, and has a place where it was in the window.
pub fn View.zoomed(self, factor: F32, about: Vec2) -> View {
  View { ..self, top_left: about - (about - @top_left) / factor, size: @size / factor }
}

fn centered_on(place: Vec2, size: Vec2, window: Vec2) -> View {
  View { window, top_left: place - size / 2, size }
}

// As the page opens, sand fills the window, so some of the field is out of it.
pub fn opening_view(window: Vec2) -> View {
  centered_on(field.center, window * min(118.5 / window.x, 73.5 / window.y), window)
}

// This is the view wherever a test gives no other.
pub const desk_opening = opening_view(desk)

// The whole field, with a border of at least 2 units.
pub fn farthest_view(window: Vec2) -> View {
  centered_on(field.center, window * max(124 / window.x, 79 / window.y), window)
}

// The view once the camera has closed in on a beetle that's at a place, if no panel is in the way.
pub fn close_view(place: Vec2, window: Vec2 = desk) -> View {
  centered_on(place, opening_view(window).size / 3.5, window)
}

// Whether `desk_opening` has a place well inside the window, and under no panel.
pub fn is_in_plain_view(place: Vec2) -> Bool { 5 < place.x < 115 and 22 < place.y < 56 }
