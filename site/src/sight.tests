// Nothing covers a watched beetle. These tests find it by its ring in the picture.
import shading { Vec2, vec2 }
import test_tabs { BrowserTab, css, wait }
import ./desert/dice { Dice }
import ./desert/field
import ./viewer {
  find_ring, finger_down, hurry, is_in_sight, look, open, twin_after, watch_on_phone,
}

with test_tabs

const southern = vec2(67.9, 73)
const northern = vec2(56.8, 2)

// How much lighter the sand is just upwind of a pixel than just downwind, as it is about a peak.
fn peakedness(tab: BrowserTab, pixel: Vec2, unit: F32) -> Int {
  greens = [-1, 1].map(side => {
    tab.color_at(css("canvas"), F64(pixel.x + F32(side) * unit), F64(pixel.y)).g
  })

  greens[0] - greens[1]
}

test "a beetle at the north or south edge is in sight, and a tap beside it raises the sand there" {
  set_time_limit(12m)
  (at, inward) = each((southern, F32(-1)), (northern, F32(1)))
  (width, height) = each((390, 664), (664, 390), (1280, 720))
  tab = open(is_paused: true)
  watch_on_phone(tab, at)
  tab.resize(width, height)
  ring = find_ring(tab, after: 3s)
  expect is_in_sight(tab, ring)

  unit = ring.radius / 1.2
  beside = ring.center + vec2(3.5, inward * 1.5) * unit
  before = peakedness(tab, beside, unit)
  tab.tap("Ridge")
  finger_down(tab, beside)
  tab.finger_up()
  look(tab, after: 1s)
  expect peakedness(tab, beside, unit) > before + 20
}

// The first two are the smallest in which README.md says that this holds.
const windows: List<(Int, Int)> = [
  (320, 454), (454, 320), (390, 664), (664, 390), (664, 481), (1280, 720), (2400, 390),
]

// The keyboard's help shows, as well as the tool's, and `presses` of + zoom in.
fn use_the_keys(tab: BrowserTab, presses: Int) {
  tab.press_in(css("canvas"), "left")
  tab.press("right")
  for _ in 0..presses { tab.press("+") }
  expect tab.is_visible(css(".keys"))
}

test "in any window, nothing covers a beetle by any edge or corner, with every line showing" {
  set_time_limit(20m)
  (tab, twin) = (open(is_paused: true), twin_after(140))
  hurry(tab, 140)
  tab.set_frame_rate(4)
  expect tab.is_visible(css(".last-day"))
  var dice = Dice(1)
  for (width, height) in windows {
    for presses in [0, 6] {
      outermost = field.confine(field.center + dice.heading() * 100)
      beetle = twin.beetles
          .filter(other => other.pose.depth < 1)
          .min_by(other => (other.body.at - outermost).length())
        else panic("all are buried")
      watch_on_phone(tab, beetle.body.at)
      tab.resize(width, height)
      use_the_keys(tab, presses)
      expect is_in_sight(tab, find_ring(tab, after: 3s))
    }
  }
}

test "in a small window, nothing covers a walker that's heading for the card or the toolbar" {
  set_time_limit(20m)
  (width, height) = windows[each(0..5)]
  (heading, presses) = each((vec2(-0.6, -0.8), 0), (vec2(0, 1), 6))
  walker = twin_after(0).beetles.filter(beetle => beetle.pose.depth < 1).max_by(beetle => {
    :climbing(trip) = beetle.body.activity else return 0
    (trip.goal - beetle.body.at).dot(heading)
  }) else panic("all are buried")

  tab = open(is_paused: true)
  watch_on_phone(tab, walker.body.at)
  tab.resize(width, height)
  tab.tap("Pause")
  use_the_keys(tab, presses)
  wait(750ms)
  for _ in 0..2 {
    expect is_in_sight(tab, find_ring(tab, after: 500ms))
    expect tab.is_visible("Walking to a better stance")
  }
}

test "while a beetle at the edge is watched, the view still zooms out to the whole field" {
  set_time_limit(12m)
  tab = open(is_paused: true)
  watch_on_phone(tab, southern)
  tab.resize(960, 600)
  for _ in 0..12 { tab.scroll_by(css("canvas"), 0.0, 300.0) }
  look(tab, after: 3s)
  expect tab.is_visible(css(".card"))

  // The field is 911 by 570 pixels, in a window that's dark all around it.
  blues = [0.0, 40.0, 560.0, 599.0].map(y => tab.color_at(css("canvas"), 480.0, y).b)
  expect max(blues[0], blues[3]) + 15 < min(blues[1], blues[2])
}
