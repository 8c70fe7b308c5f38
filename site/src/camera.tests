// Zooming out to the whole field, in windows of other shapes.
import shading { vec2 }
import test_tabs { BrowserTab }
import ./testing/inputs { drag_field, finger, pinch_right_out }
import ./testing/pixels { field_color, look }
import ./testing/tabs { open }
import ./testing/views { farthest_view, phone, phone_on_its_side }

with test_tabs

test "a pinch goes out until all four corners of the field show, in any window" {
  set_time_limit(12m)
  window = each(phone, phone_on_its_side, vec2(1200, 300))
  (tab, view) = (open(window: window, is_paused: true), farthest_view(window))
  pinch_right_out(tab)
  look(tab)
  for side in [vec2(-1, -1), vec2(1, -1), vec2(-1, 1), vec2(1, 1)] {
    corner = field.center + field.center * side
    inside = field_color(tab, corner - side, view).b
    expect inside > field_color(tab, corner + side * vec2(1, -1), view).b + 15
    expect inside > field_color(tab, corner + side * vec2(-1, 1), view).b + 15
  }
}

fn greens(tab: BrowserTab, places: [Vec2]) -> List<Int> {
  places.map(at => field_color(tab, at, farthest_view(phone)).g)
}

test "on a phone that shows the whole field, a ridge rises under the finger" {
  set_time_limit(12m)
  tab = open(window: phone, is_paused: true)
  pinch_right_out(tab)
  look(tab)

  // The last of these is where the drag would fall in the opening view.
  lee = [vec2(97, 30), vec2(97, 35), vec2(97, 40)]
  elsewhere = [vec2(94, 10), vec2(94, 60), vec2(74.5, 36)]
  (lee_before, elsewhere_before) = (greens(tab, lee), greens(tab, elsewhere))
  drag_field(tab, vec2(94, 25), vec2(94, 45), view: farthest_view(phone), by: finger)
  look(tab, after: 1s)
  expect greens(tab, lee).sum() < lee_before.sum() - 45
  expect greens(tab, elsewhere) == elsewhere_before

  // Watch finds no beetle in the border, and that doesn't zoom back in.
  tab.click("Watch")
  finger.tap(tab, vec2(195, 160))
  look(tab, after: 2s)
  expect greens(tab, elsewhere) == elsewhere_before
}
