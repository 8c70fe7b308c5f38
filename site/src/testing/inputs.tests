// What a viewer does with the mouse, the fingers and the keys.
import shading { Vec2, vec2 }
import test_tabs { BrowserTab, css, wait }
import ./tabs { window_of }
import ./views { View, desk_opening, farthest_view }

// ## At pixels

pub type Pointer = mouse | finger(number: Int)

pub const mouse = Pointer.mouse
pub const finger = Pointer.finger(1)
pub const second_finger = Pointer.finger(2)

pub fn Pointer.press(self, tab: BrowserTab, pixel: Vec2) {
  match self {
    :mouse => {
      @move(tab, pixel)
      tab.pointer_down()
    }
    :finger(number) => tab.finger_down(css("canvas"), F64(pixel.x), F64(pixel.y), finger: number)
  }
}

pub fn Pointer.move(self, tab: BrowserTab, pixel: Vec2) {
  match self {
    :mouse => tab.point_at(css("canvas"), F64(pixel.x), F64(pixel.y))
    :finger(number) => tab.finger_move(css("canvas"), F64(pixel.x), F64(pixel.y), finger: number)
  }
}

pub fn Pointer.lift(self, tab: BrowserTab) {
  match self {
    :mouse => tab.pointer_up()
    :finger(number) => tab.finger_up(finger: number)
  }
}

pub fn Pointer.tap(self, tab: BrowserTab, pixel: Vec2) {
  @press(tab, pixel)
  @lift(tab)
}

// Presses at the first pixel of a path, and lifts at the last.
pub fn Pointer.drag(self, tab: BrowserTab, path: [Vec2]) {
  @press(tab, path[0])
  for pixel in path[1..] { @move(tab, pixel) }
  @lift(tab)
}

// Moves two fingers until they're `factor` times as far apart, and the last may `slide` as it
// lifts. Unless they're `about` a pixel, they're just above the toolbar, and so are off Send.
pub fn pinch(tab: BrowserTab, factor: F32, about: Vec2? = none, slide: Vec2? = none) {
  middle = about else window_of(tab) * vec2(0.5, 1) - vec2(0, 80)
  reach = vec2(120 / max(factor, 1), 0)
  finger.press(tab, middle - reach)
  second_finger.press(tab, middle + reach)
  finger.move(tab, middle - reach * factor)
  second_finger.move(tab, middle + reach * factor)
  finger.lift(tab)
  if slide is some(onward) { second_finger.move(tab, middle + reach * factor + onward) }
  second_finger.lift(tab)
}

pub fn pinch_right_out(tab: BrowserTab) {
  for _ in 0..2 { pinch(tab, 0.2) }
}

// A test's wheel always turns over the middle of the window.
pub fn wheel_right_in(tab: BrowserTab) {
  for _ in 0..12 { tab.scroll_by(css("canvas"), 0.0, -300.0) }
}

pub fn wheel_right_out(tab: BrowserTab) {
  for _ in 0..12 { tab.scroll_by(css("canvas"), 0.0, 300.0) }
}

// ## At places on the field

pub fn tap_field(tab: BrowserTab, place: Vec2, view: View = desk_opening, by: Pointer = mouse) {
  by.tap(tab, view.pixel_of(place))
}

pub fn drag_field(
  tab: BrowserTab,
  from: Vec2,
  to: Vec2,
  view: View = desk_opening,
  by: Pointer = mouse,
) {
  by.drag(tab, [view.pixel_of(from), view.pixel_of(to)])
}

// The camera has closed in on a beetle this long after it's tapped.
pub const closing_in = 4s

// Chooses Watch, and taps the beetle that's at a place. No frame passes, so the view is the same.
pub fn watch(tab: BrowserTab, place: Vec2, view: View = desk_opening, by: Pointer = mouse) {
  if by == mouse { tab.click("Watch") } else { tab.tap("Watch") }
  tap_field(tab, place, view, by: by)
  expect tab.is_visible(css(".card"))
}

// Watches a beetle that may be out of the window, by first pinching out to the whole field.
pub fn watch_from_afar(tab: BrowserTab, place: Vec2) {
  if tab.is_visible(css(".card")) {
    // A pan lets the last beetle go, and the view has to settle after that.
    tab.tap("Watch")
    finger.drag(tab, [vec2(300, 400), vec2(200, 400)])
    wait(3s)
  }

  pinch_right_out(tab)
  watch(tab, place, farthest_view(window_of(tab)), by: finger)
}

pub fn send_to(tab: BrowserTab, spot: Vec2, view: View = desk_opening) {
  tab.click("Send")
  tap_field(tab, spot, view)
}

// ## The keys

pub fn press_key(tab: BrowserTab, key: Str, times: Int) {
  for _ in 0..times { tab.press(key) }
}

// Presses Tab until the target has the focus.
pub fn tab_to(tab: BrowserTab, target: Str) {
  for _ in 0..20 {
    if not tab.is_focused(target) { tab.press("tab") }
  }

  expect tab.is_focused(target)
}
