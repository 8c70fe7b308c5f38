// Drawing a frame, and reading its colors.
import shading { Vec2 }
import test_tabs { BrowserTab, TestColor, css, wait }
import ./views { View, desk_opening }

// Waits, and draws only the last quarter of a second, which is one frame at the tests' usual rate.
pub fn look(tab: BrowserTab, after: Duration = 250ms) {
  drawn = min(after, 250ms)
  tab.set_gpu_drawing(false)
  wait(after - drawn)
  tab.set_gpu_drawing(true)
  wait(drawn)
}

pub fn pixel_color(tab: BrowserTab, pixel: Vec2) -> TestColor {
  tab.color_at(css("canvas"), F64(pixel.x), F64(pixel.y))
}

pub fn field_color(tab: BrowserTab, place: Vec2, view: View = desk_opening) -> TestColor {
  pixel_color(tab, view.pixel_of(place))
}

// The mean green of these places on the field, from 0 to 255.
pub fn brightness(tab: BrowserTab, places: [Vec2], view: View = desk_opening) -> Int {
  places.map(place => field_color(tab, place, view).g).sum() / places.size
}

pub fn is_like(shown: TestColor, color: TestColor) -> Bool {
  [shown.r - color.r, shown.g - color.g, shown.b - color.b].all(gap => gap.abs() <= 20)
}
