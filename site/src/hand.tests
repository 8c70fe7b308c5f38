// Panning and zooming, and using the tools while zoomed in. The world is paused as it opens, so
// these tests know where every beetle is, and can tell what the window shows by tapping them.
import shading { Vec2, vec2 }
import test_tabs { BrowserTab, TestColor, css, wait }
import ./desert/beetle { Beetle }
import ./testing/inputs {
  drag_field, mouse, pinch, press_key, tap_field, watch, wheel_right_in, wheel_right_out,
}
import ./testing/pixels { brightness, field_color, look }
import ./testing/tabs { card_water, open }
import ./testing/twins { above_ground, twin_after }
import ./testing/views { View, desk, desk_opening, farthest_view, large_desk, opening_view }
import ./tools { Tool }

with test_tabs

// This is by a row of beetles, and off the middle, so that zooming about the middle would show.
const focus = vec2(37, 31)
const focus_pixel = desk_opening.pixel_of(focus)

// The field is a little wider than the window, so pulling back from `focus` ends at its west edge.
const pulled_back = View { ..desk_opening, top_left: vec2(0.75, 0.75) }

fn closer(factor: F32) -> View { desk_opening.zoomed(factor, focus) }

// The beetles above ground that a view shows clear of the page's controls, from west to east.
fn beetles_in(view: View) -> List<Beetle> {
  above_ground(twin_after(0))
    .filter(beetle => {
      pixel = view.pixel_of(beetle.body.at)
      is_under_card = pixel.x < 290 and 100 < pixel.y < 300
      10 < pixel.x < 830 and 10 < pixel.y < 500 and not is_under_card
    })
    .sorted_by(beetle => beetle.body.at.x.to_int_clamped())
}

// A beetle is known by the water on its card.
fn is_watching(tab: BrowserTab, beetle: Beetle) -> Bool {
  tab.is_visible(css(".card")) and card_water(tab).is_near(F64(beetle.body.water), 0.5)
}

// Whether a tap finds each of four beetles where this view would have it. The Watch tool has to be
// in hand. No frame passes, so the camera doesn't begin to follow them.
fn shows(tab: BrowserTab, view: View) -> Bool {
  beetles = beetles_in(view)
  expect beetles.size >= 4
  for third in 0..=3 {
    beetle = beetles[(beetles.size - 1) * third / 3]
    tap_field(tab, beetle.body.at, view)
    if not is_watching(tab, beetle) { return false }
  }

  true
}

test "the wheel zooms in to seven times and out to the whole field" {
  set_time_limit(12m)
  tab = open(is_paused: true)
  tab.click("Watch")
  pinch(tab, 4, about: focus_pixel)
  wheel_right_in(tab)
  expect shows(tab, closer(4).zoomed(1.75, closer(4).place_under(desk / 2)))

  wheel_right_out(tab)
  expect shows(tab, farthest_view(desk))
}

test "a pinch zooms by as much as the fingers spread, about the place between them" {
  set_time_limit(12m)
  tab = open(is_paused: true)
  tab.click("Watch")
  pinch(tab, 3, about: focus_pixel)
  wait(2s)
  expect shows(tab, closer(3)) and not shows(tab, desk_opening)
}

test "the keys zoom in about their cursor, out to the whole field, and back to the opening view" {
  set_time_limit(12m)
  tab = open(is_paused: true)
  tab.click("Watch")

  // This takes the cursor from the middle to (300, 240).
  tab.focus(css("canvas"))
  press_key(tab, "left", 9)
  press_key(tab, "up", 3)
  press_key(tab, "+", 20)
  expect shows(tab, desk_opening.zoomed(7, desk_opening.place_under(vec2(300, 240))))

  tab.press_in(css("canvas"), "0")
  expect shows(tab, desk_opening)

  press_key(tab, "-", 5)
  expect shows(tab, farthest_view(desk))
  tab.press_in(css("canvas"), "0")
  expect shows(tab, pulled_back)
}

test "a drag with Watch pans, as far as the edge of the field" {
  set_time_limit(12m)
  tab = open(is_paused: true)
  tab.click("Watch")
  pinch(tab, 3, about: focus_pixel)
  drag_field(tab, focus, focus - vec2(8, -5), closer(3))
  panned = View { ..closer(3), top_left: closer(3).top_left + vec2(8, -5) }
  expect shows(tab, panned)

  for _ in 0..4 { drag_field(tab, vec2(38, 20), vec2(118, 60)) }
  in_the_corner = View { ..panned, top_left: vec2(0.75, 0.75) }
  expect shows(tab, in_the_corner)

  // What was dragged past the edge doesn't have to be dragged back.
  drag_field(tab, vec2(20, 15), vec2(10, 9), in_the_corner)
  expect shows(tab, View { ..panned, top_left: vec2(10.75, 6.75) })
}

test "zooming keeps a beetle watched, and panning lets it go" {
  set_time_limit(12m)
  tab = open(is_paused: true)
  beetle = beetles_in(closer(7))[0]
  watch(tab, beetle.body.at)
  pinch(tab, 2, about: focus_pixel)
  tab.scroll_by(css("canvas"), 0.0, -100.0)
  expect is_watching(tab, beetle)
  drag_field(tab, vec2(60, 30), vec2(64, 30))
  expect not is_watching(tab, beetle)
}

test "a tap on bare sand lets the beetle go, and pulls back to the opening zoom" {
  set_time_limit(12m)
  tab = open(is_paused: true)
  tab.click("Watch")
  pinch(tab, 3, about: focus_pixel)
  expect shows(tab, closer(3))
  tap_field(tab, vec2(29, 39.5), closer(3))
  expect not tab.is_visible(css(".card"))
  wait(4s)
  expect shows(tab, pulled_back)
}

test "a ridge that's drawn while zoomed in rises under the pointer, and a pinch raises none" {
  set_time_limit(12m)
  tab = open(is_paused: true)
  lee = [vec2(53, 30), vec2(53, 33), vec2(53, 36)]

  // The first two are by the pinch, and the last is where the drag would fall with no zoom.
  untouched = [vec2(30, 28), vec2(30, 34), vec2(79, 35)]
  tab.click("Watch")
  drag_field(tab, vec2(40, 30), vec2(60, 30))
  tab.click("Ridge")
  look(tab)
  lee_before = brightness(tab, lee, pulled_back)
  colors_before = untouched.map(at => field_color(tab, at, pulled_back))

  tab.set_gpu_drawing(false)
  pinch(tab, 3, about: pulled_back.pixel_of(focus))
  close = pulled_back.zoomed(3, focus)
  drag_field(tab, vec2(50, 25), vec2(50, 40), close)
  look(tab, after: 1s)
  expect brightness(tab, lee, close) < lee_before - 15

  tab.set_gpu_drawing(false)
  tab.press_in(css("canvas"), "0")
  look(tab)
  expect brightness(tab, lee, pulled_back) < lee_before - 15
  expect untouched.map(at => field_color(tab, at, pulled_back)) == colors_before
}

test "a drag with Wind does nothing until it has covered 1.5 units" {
  set_time_limit(12m)
  (tab, view) = (open(window: large_desk, is_paused: true), opening_view(large_desk))
  tab.click("Wind")
  drag_field(tab, vec2(60, 40), vec2(60, 38.7), view)
  expect tab.is_visible("Wind from W")
  drag_field(tab, vec2(60, 40), vec2(60, 38.3), view)
  expect tab.is_visible("Wind from S")
}

test "new dunes let the watched beetle go" {
  set_time_limit(12m)
  tab = open(is_paused: true)
  beetle = beetles_in(closer(7))[0]
  watch(tab, beetle.body.at)
  expect is_watching(tab, beetle)
  tab.click("New dunes")
  expect not tab.is_visible(css(".card"))
}

// The colors along a line through `focus`, as it is with no zoom.
fn glance(tab: BrowserTab, after: Duration) -> List<TestColor> {
  look(tab, after: after)
  colors = List.filled_by(9, k => field_color(tab, focus + vec2(F32(k) * 2 - 8, 0)))
  tab.set_gpu_drawing(false)
  colors
}

test "a ridge that was still rising on the old dunes doesn't rise on the new" {
  set_time_limit(12m)
  tab = open(is_paused: true)
  drag_field(tab, focus - vec2(0, 8), focus + vec2(0, 8))
  tab.click("New dunes")
  at_first = glance(tab, 500ms)
  expect glance(tab, 1s) == at_first
}

// The world is paused, so anything that moves in the picture is left over from before.
test "new dunes are untouched and in the opening view, whatever a tool was doing to the old" {
  set_time_limit(12m)
  tab = open(is_paused: true)
  tab.click(Tool.all[each(0..Tool.all.size)].label)
  pinch(tab, 2, about: focus_pixel)
  drag_field(tab, focus - vec2(0, 8), focus + vec2(0, 8), closer(2))
  drag_field(tab, focus + vec2(0, 8), focus - vec2(0, 8), closer(2))
  beetle = beetles_in(closer(7))[0]
  tap_field(tab, beetle.body.at, closer(2))
  tab.pointer_down()
  tab.press_in("New dunes", "enter")
  tab.pointer_up()

  at_first = glance(tab, 500ms)
  expect not tab.is_visible(css(".card")) and tab.is_visible("Wind from W")
  tab.press_in(css("canvas"), "0")
  expect glance(tab, 1s) == at_first
}

test "a right click changes nothing, on the sand or the dial, with any tool" {
  set_time_limit(12m)
  tab = open(is_paused: true)
  at_first = glance(tab, 250ms)
  for tool in Tool.all {
    tab.click(tool.label)
    shown = tab.screen()
    mouse.move(tab, focus_pixel)
    tab.right_click(css("canvas"))
    tab.point_at(css(".dial svg"), -35.0, 0.0)
    tab.right_click(css(".dial svg"))
    expect tab.screen() == shown
  }

  expect glance(tab, 1s) == at_first
}
