// Opens the page with a GPU, and looks at places on the field.
import shading { Camera2d, Vec2, vec2 }
import test_tabs { BoundingBox, BrowserTab, TestColor, css, open_blank_tab, wait }
import ./camera
import ./desert/beetle { Beetle }
import ./desert/field
import ./desert/world { World }
import ./session

pub const window = vec2(960, 600)
pub const phone = vec2(390, 664)

// The software GPU is slow, so frames are few, and are only drawn by `look`.
pub fn open(is_paused: Bool = false) -> BrowserTab {
  tab = open_blank_tab()
  tab.add_gpu()
  tab.resize(960, 600)
  tab.set_frame_rate(4)
  tab.set_gpu_drawing(false)
  tab.visit("/")
  if is_paused { tab.click("Pause") }
  wait(250ms)
  tab
}

// Opens the page, lets it run for a while, and pauses it.
pub fn pause_after(seconds: Int) -> BrowserTab {
  tab = open(is_paused: true)
  tab.click("Pause")
  wait(1s * seconds)
  tab.click("Pause")
  tab
}

// Hurries through this many of the world's seconds, and pauses. The page has to be paused.
pub fn hurry(tab: BrowserTab, seconds: Int) {
  tab.set_frame_rate(16)
  tab.click("Hurry")
  wait(250ms * seconds)
  tab.click("Pause")
}

// The page's world, this many seconds after it opens.
pub fn twin_after(seconds: Int) -> World {
  var twin = session.opening_world(1)
  twin.run_for(seconds)
  twin
}

pub fn is_in_plain_view(at: Vec2) -> Bool { 5 < at.x < 115 and 22 < at.y < 56 }

// Draws the last frame of this time.
pub fn look(tab: BrowserTab, after: Duration = 250ms) {
  tab.set_gpu_drawing(false)
  wait(after - 250ms)
  tab.set_gpu_drawing(true)
  wait(250ms)
}

pub const whole_field = camera.opening_view(window)

// The whole field, with a border of at least 2 units.
pub fn farthest_view(shape: Vec2) -> Camera2d {
  size = shape * max(124 / shape.x, 79 / shape.y)
  Camera2d { top_left: field.center - size / 2, size }
}

// A test can't ask the page what its camera shows, so it passes the `view` that it expects.
pub fn on_screen(at: Vec2, view: Camera2d = whole_field) -> Vec2 {
  (at - view.top_left) / view.size * window
}

pub fn color_at(tab: BrowserTab, at: Vec2, view: Camera2d = whole_field) -> TestColor {
  pixel = on_screen(at, view)
  tab.color_at(css("canvas"), F64(pixel.x), F64(pixel.y))
}

// The mean green of these places, from 0 to 255.
pub fn brightness(tab: BrowserTab, places: [Vec2], view: Camera2d = whole_field) -> Int {
  places.map(at => color_at(tab, at, view).g).sum() / places.size
}

pub fn drag(tab: BrowserTab, from: Vec2, to: Vec2, view: Camera2d = whole_field) {
  point_at(tab, from, view)
  tab.pointer_down()
  point_at(tab, to, view)
  tab.pointer_up()
}

fn point_at(tab: BrowserTab, at: Vec2, view: Camera2d) {
  pixel = on_screen(at, view)
  tab.point_at(css("canvas"), F64(pixel.x), F64(pixel.y))
}

// Presses Tab until the target has the focus.
pub fn tab_to(tab: BrowserTab, target: Str) {
  for _ in 0..20 {
    if not tab.is_focused(target) { tab.press("tab") }
  }

  expect tab.is_focused(target)
}

// The view once the camera has closed in on a beetle, if no panel is in the way.
pub fn close_on(beetle: Beetle, shape: Vec2 = window) -> Camera2d {
  size = camera.opening_view(shape).size / 3.5
  Camera2d { top_left: beetle.body.at - size / 2, size }
}

// The color of the ring that the key shows beside a word.
pub fn color_in_key(tab: BrowserTab, word: Str) -> TestColor {
  row = tab.texts(css(".key li")).find_where(line => line.starts_with(word))
    else panic("the key has no {word}")
  hex = tab.attribute(css(".key li:nth-child({row + 1}) circle"), "stroke")
    else panic("it has no color")
  number = hex[1..].parse_digits(16) else panic("its color isn't in hex")
  TestColor { r: number >> 16, g: (number >> 8) & 255, b: number & 255 }
}

// Whether the sand has a ring of this color around a place, both east and south of it.
pub fn has_ring(
  tab: BrowserTab,
  view: Camera2d,
  center: Vec2,
  radius: F32,
  color: TestColor,
) -> Bool {
  [vec2(1, 0), vec2(0, 1)].all(outward => {
    pixel = on_screen(center + outward * radius, view)
    is_like(tab.color_at(css("canvas"), F64(pixel.x), F64(pixel.y)), color)
  })
}

pub fn is_like(shown: TestColor, color: TestColor) -> Bool {
  [shown.r - color.r, shown.g - color.g, shown.b - color.b].all(gap => gap.abs() <= 20)
}

// Leaves the page on a phone, with Watch chosen, and closed in on the beetle that's at a place.
pub fn watch_on_phone(tab: BrowserTab, at: Vec2) {
  tab.resize(390, 664)
  tab.tap("Watch")
  if tab.is_visible(css(".card")) {
    // A pan lets the last beetle go.
    finger_down(tab, vec2(300, 400))
    finger_move(tab, vec2(200, 400))
    tab.finger_up()
    wait(3s)
  }

  for _ in 0..12 { tab.scroll_by(css("canvas"), 0.0, 300.0) }
  view = farthest_view(phone)
  finger_down(tab, (at - view.top_left) / view.size * phone)
  tab.finger_up()
  wait(4s)
  expect tab.is_visible(css(".card"))
}

pub fn finger_down(tab: BrowserTab, pixel: Vec2, finger: Int = 1) {
  tab.finger_down(css("canvas"), F64(pixel.x), F64(pixel.y), finger: finger)
}

pub fn finger_move(tab: BrowserTab, pixel: Vec2, finger: Int = 1) {
  tab.finger_move(css("canvas"), F64(pixel.x), F64(pixel.y), finger: finger)
}

// The ring that the picture has around the watched beetle, in pixels.
pub data Circle { center: Vec2, radius: F32 }

// Draws a frame, and looks for the gold ring from the middle outward, as each pixel is slow to
// read.
pub fn find_ring(tab: BrowserTab, after: Duration = 250ms) -> Circle {
  look(tab, after: after)
  canvas = tab.bounding_box(css("canvas"))
  (width, height) = (canvas.width.to_int_clamped(), canvas.height.to_int_clamped())
  for row in outward(height / 2, height).filter(y => (y - height / 2) % 16 == 0) {
    (west, east) = two_crossings(outward(width / 2, width), x => is_gold(tab, x, row)) else continue
    column = (west + east) / 2
    (north, south) = two_crossings(outward(row, height), y => is_gold(tab, column, y)) else continue
    ring = Circle {
      center: vec2(F32(west + east), F32(north + south)) / 2 + 0.5,
      radius: F32(south - north) / 2 + 0.5,
    }

    if ((vec2(F32(west), F32(row)) - ring.center).length() - ring.radius).abs() < 2 {
      tab.set_gpu_drawing(false)
      return ring
    }
  }

  panic("no whole ring is in the window")
}

// The gold ring that's nearest to a guess, in the frame that was last drawn. It may be very small,
// and have gaps where other rings cross it.
pub fn ring_near(tab: BrowserTab, guess: Vec2) -> Circle {
  canvas = tab.bounding_box(css("canvas"))
  (width, height) = (canvas.width.to_int_clamped(), canvas.height.to_int_clamped())
  first = List
      .filled_by(width * (height / 4), k => (k % width, k / width * 4))
      .sorted_by(((x, y)) => (vec2(F32(x), F32(y)) - guess).length_squared())
      .first_where(((x, y)) => is_gold(tab, x, y))
    else panic("no ring is in the window")

  var tried = Set<(Int, Int)>(), untraced: List<(Int, Int)> = [first]
  var low = vec2(F32(width), F32(height)), high = Vec2.zero()
  while untraced.pop() is some((x, y)) {
    (low, high) = (low.min(vec2(F32(x), F32(y))), high.max(vec2(F32(x), F32(y)) + 1))
    for across in max(x - 2, 0)..min(x + 3, width) {
      for down in max(y - 2, 0)..min(y + 3, height) {
        if tried.has((across, down)) { continue }
        tried.add((across, down))
        if is_gold(tab, across, down) { untraced.push((across, down)) }
      }
    }
  }

  Circle { center: (low + high) / 2, radius: max(high.x - low.x, high.y - low.y) / 2 }
}

fn is_gold(tab: BrowserTab, x: Int, y: Int) -> Bool {
  is_like(tab.color_at(css("canvas"), F64(x), F64(y)), TestColor { r: 254, g: 247, b: 158 })
}

fn outward(middle: Int, limit: Int) -> List<Int> {
  List.filled_by(limit, k => k).sorted_by(k => (k - middle).abs())
}

// The first two places that pass a test and are well apart, with the lesser first.
fn two_crossings(places: [Int], is_on_ring: fn(Int) -> Bool) -> (Int, Int)? {
  index = try places.find_where(place => is_on_ring(place))
  first = places[index]
  second = try places[index..].first_where(place => (place - first).abs() > 8 and is_on_ring(place))
  (min(first, second), max(first, second))
}

pub fn Circle.box(self) -> BoundingBox {
  (corner, side) = (@center - @radius, F64(@radius * 2))
  BoundingBox { x: F64(corner.x), y: F64(corner.y), width: side, height: side }
}

// Whether all of a ring is in the window, and under no panel or line of text.
pub fn is_in_sight(tab: BrowserTab, ring: Circle) -> Bool {
  (box, canvas) = (ring.box(), tab.bounding_box(css("canvas")))
  0.0 <= box.x <= canvas.width - box.width
    and 0.0 <= box.y <= canvas.height - box.height
    and not tab.bounding_boxes(css(".panel, footer > p")).any(panel => panel.overlaps(box))
}
