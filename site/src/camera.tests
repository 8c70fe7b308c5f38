// Zooming out to the whole field, in windows of other shapes.
import shading { vec2 }
import test_tabs { BrowserTab, TestColor, css, wait }
import ./viewer { farthest_view, look, open, phone }

with test_tabs

fn pinch_out(tab: BrowserTab, window: Vec2) {
  (x, y) = (F64(window.x) / 2.0, F64(window.y) / 2.0)
  for _ in 0..2 {
    tab.finger_down(css("canvas"), x - 100.0, y, finger: 1)
    tab.finger_down(css("canvas"), x + 100.0, y, finger: 2)
    tab.finger_move(css("canvas"), x - 30.0, y, finger: 1)
    tab.finger_move(css("canvas"), x + 30.0, y, finger: 2)
    tab.finger_up(finger: 1)
    tab.finger_up(finger: 2)
  }
}

fn pixel_of(at: Vec2, window: Vec2) -> (F64, F64) {
  view = farthest_view(window)
  pixel = (at - view.top_left) / view.size * window
  (F64(pixel.x), F64(pixel.y))
}

fn color_at(tab: BrowserTab, at: Vec2, window: Vec2) -> TestColor {
  (x, y) = pixel_of(at, window)
  tab.color_at(css("canvas"), x, y)
}

test "a pinch goes out until all four corners of the field show, in any window" {
  set_time_limit(12m)
  (width, height) = each((390, 664), (664, 390), (1200, 300))
  (tab, window) = (open(is_paused: true), vec2(F32(width), F32(height)))
  tab.resize(width, height)
  pinch_out(tab, window)
  look(tab)
  for side in [vec2(-1, -1), vec2(1, -1), vec2(-1, 1), vec2(1, 1)] {
    corner = field.center + field.center * side
    inside = color_at(tab, corner - side, window).b
    expect inside > color_at(tab, corner + side * vec2(1, -1), window).b + 15
    expect inside > color_at(tab, corner + side * vec2(-1, 1), window).b + 15
  }
}

fn greens(tab: BrowserTab, places: [Vec2]) -> List<Int> {
  places.map(at => color_at(tab, at, phone).g)
}

test "on a phone that shows the whole field, a ridge rises under the finger" {
  set_time_limit(12m)
  tab = open(is_paused: true)
  tab.resize(390, 664)
  pinch_out(tab, phone)
  look(tab)

  // The last of these is where the drag would fall in the opening view.
  lee = [vec2(97, 30), vec2(97, 35), vec2(97, 40)]
  elsewhere = [vec2(94, 10), vec2(94, 60), vec2(74.5, 36)]
  (lee_before, elsewhere_before) = (greens(tab, lee), greens(tab, elsewhere))
  (from, to) = (pixel_of(vec2(94, 25), phone), pixel_of(vec2(94, 45), phone))
  tab.finger_down(css("canvas"), from.0, from.1)
  tab.finger_move(css("canvas"), to.0, to.1)
  tab.finger_up()
  look(tab, after: 1s)
  expect greens(tab, lee).sum() < lee_before.sum() - 45
  expect greens(tab, elsewhere) == elsewhere_before

  // Watch finds no beetle in the border, and that doesn't zoom back in.
  tab.click("Watch")
  tab.finger_down(css("canvas"), 195.0, 160.0)
  tab.finger_up()
  look(tab, after: 2s)
  expect greens(tab, elsewhere) == elsewhere_before
}
