// Nothing covers a watched beetle. These tests find it by its ring in the picture.
import shading { Vec2, vec2 }
import test_tabs { BrowserTab, css }
import ./viewer { find_ring, finger_down, is_in_sight, look, open, watch_on_phone }

with test_tabs

const southern = vec2(67.9, 73)
const northern = vec2(56.8, 2)

// How much lighter the sand is just upwind of a pixel than just downwind, as it is about a peak.
fn peakedness(tab: BrowserTab, pixel: Vec2, unit: F32) -> Int {
  greens = [-1, 1].map(side => {
    tab.color_at(css("canvas"), F64(pixel.x + F32(side) * unit), F64(pixel.y)).g
  })

  greens[0] - greens[1]
}

test "a beetle at the north or south edge is in sight, and a tap beside it raises the sand there" {
  set_time_limit(12m)
  (at, inward) = each((southern, F32(-1)), (northern, F32(1)))
  (width, height) = each((390, 664), (664, 390), (1280, 720))
  tab = open(is_paused: true)
  watch_on_phone(tab, at)
  tab.resize(width, height)
  ring = find_ring(tab, after: 3s)
  expect is_in_sight(tab, ring)

  unit = ring.radius / 1.2
  beside = ring.center + vec2(3.5, inward * 1.5) * unit
  before = peakedness(tab, beside, unit)
  tab.tap("Ridge")
  finger_down(tab, beside)
  tab.finger_up()
  look(tab, after: 1s)
  expect peakedness(tab, beside, unit) > before + 20
}
