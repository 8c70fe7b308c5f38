// Reads the page's pixels, where a twin of its world says to look.
import shading { vec2 }
import test_tabs
import ../viewer { brightness, look, open }

with test_tabs

test "the busiest hollow isn't burnt black at the end of the day" {
  set_time_limit(12m)
  tab = open()
  look(tab, after: 108s)
  expect tab.is_visible("22:20 · Clear night")
  trampled = List.filled_by(12, k => vec2(88.5, 39.5).mix(vec2(86.5, 47), F32(k) / 11))
  expect brightness(tab, trampled) > brightness(tab, trampled.map(at => at + vec2(6, 0))) * 2 / 3
}
