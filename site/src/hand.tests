// Panning and zooming, and using the tools while zoomed in. The world is paused as it opens, so
// these tests know where every beetle is, and can tell what the window shows by tapping them.
import shading { Camera2d, Vec2, vec2 }
import test_tabs { BrowserTab, TestColor, css, wait }
import ./desert/beetle { Beetle }
import ./desert/body
import ./viewer {
  brightness, color_at, drag, farthest_view, look, on_screen, open, whole_field, window,
}

with test_tabs

// This is by a row of beetles, and off the middle, so that zooming about the middle would show.
const focus = vec2(37, 31)

// The field is a little wider than the window, so pulling back from `focus` ends at its west edge.
const pulled_back = Camera2d { ..whole_field, top_left: vec2(0.75, 0.75) }

// The view that's closer by a factor, and has a place where it was in the window.
fn zoomed(factor: F32, about: Vec2 = focus, from: Camera2d = whole_field) -> Camera2d {
  Camera2d { top_left: about - (about - from.top_left) / factor, size: from.size / factor }
}

fn spin_wheel(tab: BrowserTab, pixels_down: F64) {
  for _ in 0..12 { tab.scroll_by(css("canvas"), 0.0, pixels_down) }
}

// Spreads two fingers about `focus`, until they're this many times as far apart.
fn pinch(tab: BrowserTab, factor: F64, from: Camera2d = whole_field) {
  (x, y) = (F64(on_screen(focus, from).x), F64(on_screen(focus, from).y))
  tab.finger_down(css("canvas"), x - 50.0, y, finger: 1)
  tab.finger_down(css("canvas"), x + 50.0, y, finger: 2)
  tab.finger_move(css("canvas"), x - 50.0 * factor, y, finger: 1)
  tab.finger_move(css("canvas"), x + 50.0 * factor, y, finger: 2)
  tab.finger_up(finger: 1)
  tab.finger_up(finger: 2)
}

// The beetles above ground that a view shows clear of the page's controls, from west to east.
fn beetles_in(view: Camera2d) -> List<Beetle> {
  session.opening_world(1).beetles
    .filter(beetle => {
      pixel = on_screen(beetle.body.at, view)
      is_under_card = pixel.x < 290 and 100 < pixel.y < 300
      beetle.pose.depth < 1 and 10 < pixel.x < 830 and 10 < pixel.y < 500 and not is_under_card
    })
    .sorted_by(beetle => beetle.body.at.x.to_int_clamped())
}

// A beetle is known by the water on its card.
fn is_watching(tab: BrowserTab, beetle: Beetle) -> Bool {
  if not tab.is_visible(css(".card")) { return false }
  share =
    tab.attribute(css(".card label:first-of-type meter"), "value")?.to_float() else return false
  (share * body.most_water).is_near(F64(beetle.body.water), 0.5)
}

// Whether a tap finds each of four beetles where this view would have it. The Watch tool has to be
// in hand. No frame passes, so the camera doesn't begin to follow them.
fn shows(tab: BrowserTab, view: Camera2d) -> Bool {
  beetles = beetles_in(view)
  expect beetles.size >= 4
  for third in 0..=3 {
    beetle = beetles[(beetles.size - 1) * third / 3]
    drag(tab, beetle.body.at, beetle.body.at, view)
    if not is_watching(tab, beetle) { return false }
  }

  true
}

test "the wheel zooms in to seven times and out to the whole field" {
  set_time_limit(12m)
  tab = open(is_paused: true)
  tab.click("Watch")
  pinch(tab, 4.0)

  // A test's wheel always turns over the middle of the canvas.
  middle = zoomed(4).top_left + zoomed(4).size / 2
  spin_wheel(tab, -300.0)
  expect shows(tab, zoomed(1.75, about: middle, from: zoomed(4)))

  spin_wheel(tab, 300.0)
  expect shows(tab, farthest_view(window))
}

test "a pinch zooms by as much as the fingers spread, about the place between them" {
  set_time_limit(12m)
  tab = open(is_paused: true)
  tab.click("Watch")
  pinch(tab, 3.0)
  wait(2s)
  expect shows(tab, zoomed(3)) and not shows(tab, whole_field)
}

test "the keys zoom in about their cursor, out to the whole field, and back to the opening view" {
  set_time_limit(12m)
  tab = open(is_paused: true)
  tab.click("Watch")

  // This takes the cursor from the middle to (300, 240).
  for _ in 0..9 { tab.press_in(css("canvas"), "left") }
  for _ in 0..3 { tab.press("up") }
  for _ in 0..20 { tab.press("+") }
  expect shows(
    tab,
    zoomed(7, about: whole_field.top_left + vec2(300, 240) / window * whole_field.size),
  )

  tab.press_in(css("canvas"), "0")
  expect shows(tab, whole_field)

  for _ in 0..5 { tab.press("-") }
  expect shows(tab, farthest_view(window))
  tab.press_in(css("canvas"), "0")
  expect shows(tab, pulled_back)
}

test "a drag with Watch pans, as far as the edge of the field" {
  set_time_limit(12m)
  tab = open(is_paused: true)
  tab.click("Watch")
  pinch(tab, 3.0)
  drag(tab, focus, focus - vec2(8, -5), zoomed(3))
  panned = Camera2d { ..zoomed(3), top_left: zoomed(3).top_left + vec2(8, -5) }
  expect shows(tab, panned)

  for _ in 0..4 { drag(tab, vec2(38, 20), vec2(118, 60)) }
  in_the_corner = Camera2d { ..panned, top_left: vec2(0.75, 0.75) }
  expect shows(tab, in_the_corner)

  // What was dragged past the edge doesn't have to be dragged back.
  drag(tab, vec2(20, 15), vec2(10, 9), in_the_corner)
  expect shows(tab, Camera2d { ..panned, top_left: vec2(10.75, 6.75) })
}

test "zooming keeps a beetle watched, and panning lets it go" {
  set_time_limit(12m)
  tab = open(is_paused: true)
  tab.click("Watch")
  beetle = beetles_in(zoomed(7))[0]
  drag(tab, beetle.body.at, beetle.body.at)
  pinch(tab, 2.0)
  tab.scroll_by(css("canvas"), 0.0, -100.0)
  expect is_watching(tab, beetle)
  drag(tab, vec2(60, 30), vec2(64, 30))
  expect not is_watching(tab, beetle)
}

test "a tap on bare sand lets the beetle go, and pulls back to the opening zoom" {
  set_time_limit(12m)
  tab = open(is_paused: true)
  tab.click("Watch")
  pinch(tab, 3.0)
  expect shows(tab, zoomed(3))
  drag(tab, vec2(29, 39.5), vec2(29, 39.5), zoomed(3))
  expect not tab.is_visible(css(".card"))
  wait(4s)
  expect shows(tab, pulled_back)
}

test "a ridge that's drawn while zoomed in rises under the pointer, and a pinch raises none" {
  set_time_limit(12m)
  tab = open(is_paused: true)
  lee = [vec2(53, 30), vec2(53, 33), vec2(53, 36)]

  // The first two are by the pinch, and the last is where the drag would fall with no zoom.
  untouched = [vec2(30, 28), vec2(30, 34), vec2(79, 35)]
  tab.click("Watch")
  drag(tab, vec2(40, 30), vec2(60, 30))
  tab.click("Ridge")
  look(tab)
  lee_before = brightness(tab, lee, pulled_back)
  colors_before = untouched.map(at => color_at(tab, at, pulled_back))

  tab.set_gpu_drawing(false)
  pinch(tab, 3.0, from: pulled_back)
  close = zoomed(3, from: pulled_back)
  drag(tab, vec2(50, 25), vec2(50, 40), close)
  look(tab, after: 1s)
  expect brightness(tab, lee, close) < lee_before - 15

  tab.set_gpu_drawing(false)
  tab.press_in(css("canvas"), "0")
  look(tab)
  expect brightness(tab, lee, pulled_back) < lee_before - 15
  expect untouched.map(at => color_at(tab, at, pulled_back)) == colors_before
}

test "new dunes let the watched beetle go" {
  set_time_limit(12m)
  tab = open(is_paused: true)
  tab.click("Watch")
  beetle = beetles_in(zoomed(7))[0]
  drag(tab, beetle.body.at, beetle.body.at)
  expect is_watching(tab, beetle)
  tab.click("New dunes")
  expect not tab.is_visible(css(".card"))
}

// The colors along a line through `focus`, as it is with no zoom.
fn glance(tab: BrowserTab, after: Duration) -> List<TestColor> {
  look(tab, after: after)
  colors = List.filled_by(9, k => color_at(tab, focus + vec2(F32(k) * 2 - 8, 0)))
  tab.set_gpu_drawing(false)
  colors
}

test "a ridge that was still rising on the old dunes doesn't rise on the new" {
  set_time_limit(12m)
  tab = open(is_paused: true)
  drag(tab, focus - vec2(0, 8), focus + vec2(0, 8))
  tab.click("New dunes")
  at_first = glance(tab, 500ms)
  expect glance(tab, 1s) == at_first
}

// The world is paused, so anything that moves in the picture is left over from before.
test "new dunes are untouched and in the opening view, whatever a tool was doing to the old" {
  set_time_limit(12m)
  tab = open(is_paused: true)
  tab.click(Tool.all[each(0..Tool.all.size)].label)
  pinch(tab, 2.0)
  drag(tab, focus - vec2(0, 8), focus + vec2(0, 8), zoomed(2))
  drag(tab, focus + vec2(0, 8), focus - vec2(0, 8), zoomed(2))
  beetle = beetles_in(zoomed(7))[0]
  drag(tab, beetle.body.at, beetle.body.at, zoomed(2))
  tab.pointer_down()
  tab.press_in("New dunes", "enter")
  tab.pointer_up()

  at_first = glance(tab, 500ms)
  expect not tab.is_visible(css(".card")) and tab.is_visible("Wind from W")
  tab.press_in(css("canvas"), "0")
  expect glance(tab, 1s) == at_first
}

test "a right click changes nothing, on the sand or the dial, with any tool" {
  set_time_limit(12m)
  tab = open(is_paused: true)
  at_first = glance(tab, 250ms)
  pixel = on_screen(focus)
  for tool in Tool.all {
    tab.click(tool.label)
    shown = tab.screen()
    tab.point_at(css("canvas"), F64(pixel.x), F64(pixel.y))
    tab.right_click(css("canvas"))
    tab.point_at(css(".dial svg"), -35.0, 0.0)
    tab.right_click(css(".dial svg"))
    expect tab.screen() == shown
  }

  expect glance(tab, 1s) == at_first
}
