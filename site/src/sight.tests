// Nothing covers a watched beetle. These tests find it by its ring in the picture.
import shading { Vec2, vec2 }
import test_tabs { BrowserTab, css, wait }
import ./desert/dice { Dice }
import ./desert/field
import ./testing/inputs { closing_in, finger, press_key, watch_from_afar, wheel_right_out }
import ./testing/pixels { look, pixel_color }
import ./testing/rings { is_in_sight, scan_for_ring }
import ./testing/tabs { hurry, open, resize }
import ./testing/twins {
  above_ground, beetle_nearest, northern_beetle, southern_beetle, twin_after,
}
import ./testing/views { desk, phone, phone_on_its_side }

with test_tabs

// The camera closes in on a beetle on a phone, and then the window changes.
fn close_in_then_resize(tab: BrowserTab, place: Vec2, window: Vec2) {
  resize(tab, phone)
  watch_from_afar(tab, place)
  wait(closing_in)
  resize(tab, window)
}

// How much lighter the sand is just upwind of a pixel than just downwind, as it is about a peak.
fn peakedness(tab: BrowserTab, pixel: Vec2, unit: F32) -> Int {
  pixel_color(tab, pixel - vec2(unit, 0)).g - pixel_color(tab, pixel + vec2(unit, 0)).g
}

test "a beetle at the north or south edge is in sight, and a tap beside it raises the sand there" {
  set_time_limit(12m)
  (at, inward) = each((southern_beetle, F32(-1)), (northern_beetle, F32(1)))
  window = each(phone, phone_on_its_side, vec2(1280, 720))
  tab = open(is_paused: true)
  close_in_then_resize(tab, at, window)
  ring = scan_for_ring(tab, after: 3s)
  expect is_in_sight(tab, ring)

  unit = ring.radius / 1.2
  beside = ring.center + vec2(3.5, inward * 1.5) * unit
  before = peakedness(tab, beside, unit)
  tab.tap("Ridge")
  finger.tap(tab, beside)
  look(tab, after: 1s)
  expect peakedness(tab, beside, unit) > before + 20
}

// The first two are the smallest in which README.md says that this holds.
const windows: List<Vec2> = [
  vec2(320, 454),
  vec2(454, 320),
  phone,
  phone_on_its_side,
  vec2(664, 481),
  vec2(1280, 720),
  vec2(2400, 390),
]

// The keyboard's help shows, as well as the tool's, and `presses` of + zoom in.
fn use_the_keys(tab: BrowserTab, presses: Int) {
  tab.press_in(css("canvas"), "left")
  tab.press("right")
  press_key(tab, "+", presses)
  expect tab.is_visible(css(".keys"))
}

test "in any window, nothing covers a beetle by any edge or corner, with every line showing" {
  set_time_limit(20m)
  (tab, twin) = (open(is_paused: true), twin_after(140))
  hurry(tab, 140)
  tab.set_frame_rate(4)
  expect tab.is_visible(css(".last-day"))
  var dice = Dice(1)
  for window in windows {
    for presses in [0, 6] {
      outermost = field.confine(field.center + dice.heading() * 100)
      close_in_then_resize(tab, beetle_nearest(twin, outermost).body.at, window)
      use_the_keys(tab, presses)
      expect is_in_sight(tab, scan_for_ring(tab, after: 3s))
    }
  }
}

test "in a small window, nothing covers a walker that's heading for the card or the toolbar" {
  set_time_limit(20m)
  window = windows[each(0..5)]
  (heading, presses) = each((vec2(-0.6, -0.8), 0), (vec2(0, 1), 6))
  walker = above_ground(twin_after(0)).max_by(beetle => {
    :climbing(trip) = beetle.body.activity else return 0
    (trip.goal - beetle.body.at).dot(heading)
  }) else panic("all are buried")

  tab = open(is_paused: true)
  close_in_then_resize(tab, walker.body.at, window)
  tab.tap("Pause")
  use_the_keys(tab, presses)
  wait(750ms)
  for _ in 0..2 {
    expect is_in_sight(tab, scan_for_ring(tab, after: 500ms))
    expect tab.is_visible("Walking to a better stance")
  }
}

test "while a beetle at the edge is watched, the view still zooms out to the whole field" {
  set_time_limit(12m)
  tab = open(is_paused: true)
  close_in_then_resize(tab, southern_beetle, desk)
  wheel_right_out(tab)
  look(tab, after: 3s)
  expect tab.is_visible(css(".card"))

  // The field is 911 by 570 pixels, in a window that's dark all around it.
  blues = [0, 40, 560, 599].map(y => pixel_color(tab, vec2(480, F32(y))).b)
  expect max(blues[0], blues[3]) + 15 < min(blues[1], blues[2])
}

// Whether a pixel shows the dark that's beyond the field's edge.
fn is_dark(tab: BrowserTab, pixel: Vec2) -> Bool { pixel_color(tab, pixel).b < 40 }

test "the view is past the field's edge only for as long as a beetle there is watched" {
  set_time_limit(12m)
  tab = open(window: phone, is_paused: true)
  watch_from_afar(tab, southern_beetle)
  look(tab, after: closing_in)
  bottom_edge = [5, 195, 385].map(x => vec2(F32(x), 663))
  expect bottom_edge.all(pixel => is_dark(tab, pixel))

  finger.drag(tab, [vec2(300, 400), vec2(200, 400)])
  look(tab, after: 3s)
  expect not tab.is_visible(css(".card")) and not bottom_edge.any(pixel => is_dark(tab, pixel))
}
