// The card never covers the watched beetle, even when the view has no room to move.
import shading { Camera2d, Vec2, vec2 }
import test_tabs { BoundingBox, BrowserTab, css, wait }
import ./camera
import ./desert/dice { Dice }
import ./desert/field
import ./desert/world { World }
import ./viewer {
  Circle, farthest_view, find_ring, finger_down, finger_move, hurry, is_in_sight, look, open, phone,
  pause_after, ring_near, twin_after,
}

with test_tabs

const on_its_side = vec2(664, 390)
const western = vec2(35.3, 31.1)

fn pixel_of(at: Vec2, view: Camera2d, window: Vec2) -> Vec2 {
  (at - view.top_left) / view.size * window
}

fn resize(tab: BrowserTab, window: Vec2) {
  tab.resize(window.x.to_int_clamped(), window.y.to_int_clamped())
}

fn touch(tab: BrowserTab, pixel: Vec2) {
  finger_down(tab, pixel)
  tab.finger_up()
}

// The fingers are just above the toolbar, where neither can land on Send.
fn pinch(tab: BrowserTab, window: Vec2, factor: F32) {
  (middle, reach) = (vec2(window.x / 2, window.y - 80), vec2(120 / max(factor, 1), 0))
  finger_down(tab, middle - reach, finger: 1)
  finger_down(tab, middle + reach, finger: 2)
  finger_move(tab, middle - reach * factor, finger: 1)
  finger_move(tab, middle + reach * factor, finger: 2)
  for finger in 1..=2 { tab.finger_up(finger: finger) }
}

fn pinch_right_out(tab: BrowserTab, window: Vec2) {
  for _ in 0..2 { pinch(tab, window, 0.2) }
}

fn open_to_watch(window: Vec2) -> BrowserTab {
  tab = open(is_paused: true)
  resize(tab, window)
  tab.tap("Watch")
  tab
}

// The whole field is in view when the beetle is tapped.
fn watch_from_afar(tab: BrowserTab, at: Vec2, window: Vec2) {
  pinch_right_out(tab, window)
  touch(tab, pixel_of(at, farthest_view(window), window))
  expect tab.is_visible(css(".card"))
}

// Lets the camera close in, pinches right out, and waits.
fn close_in_and_back_out(tab: BrowserTab, window: Vec2) {
  wait(4s)
  pinch_right_out(tab, window)
  wait(3s)
}

fn ring_from_afar(tab: BrowserTab, at: Vec2, window: Vec2) -> Circle {
  look(tab)
  ring = ring_near(tab, pixel_of(at, farthest_view(window), window))
  tab.set_gpu_drawing(false)
  ring
}

fn card(tab: BrowserTab) -> BoundingBox { tab.bounding_box(css(".card")) }

fn is_under_the_title(tab: BrowserTab) -> Bool {
  title = tab.bounding_box(css("header"))
  card(tab).x == title.x and card(tab).y == title.y + title.height + 8.0
}

// Whether the card is all in the window, and off the title, the dial and the toolbar.
fn card_fits(tab: BrowserTab) -> Bool {
  (box, canvas) = (card(tab), tab.bounding_box(css("canvas")))
  0.0 <= box.x <= canvas.width - box.width
    and 0.0 <= box.y <= canvas.height - box.height
    and not tab.bounding_boxes(css("header, .dial, .toolbar")).any(panel => panel.overlaps(box))
}

// The ring tells where the field's corners should be, and the picture has to have sand at each, and
// none just past the field on one side or the other.
fn shows_whole_field(tab: BrowserTab, ring: Circle, at: Vec2, window: Vec2) -> Bool {
  unit = window.x / farthest_view(window).size.x
  low = ring.center - at * unit
  high = low + field.size * unit
  past = if low.x > window.x - high.x { low.x - unit } else { high.x + unit }
  dark = tab.color_at(css("canvas"), F64(past), F64(ring.center.y)).b
  min(low.x, low.y) > -1.5
    and max(high.x - window.x, high.y - window.y) < 1.5
    and [vec2(1, 1), vec2(119, 1), vec2(1, 74), vec2(119, 74)].all(corner => {
      pixel = low + corner * unit
      tab.color_at(css("canvas"), F64(pixel.x), F64(pixel.y)).b > dark + 15
    })
}

test "zoomed right out on a phone that's on its side, a beetle in the west is in sight" {
  set_time_limit(12m)
  (window, at) = each((on_its_side, western), (vec2(844, 390), vec2(4.4, 31.5)))
  tab = open_to_watch(window)
  touch(tab, pixel_of(at, camera.opening_view(window), window))
  close_in_and_back_out(tab, window)
  ring = ring_from_afar(tab, at, window)
  expect shows_whole_field(tab, ring, at, window) and card_fits(tab)
  expect at != western or tab.is_visible("Drinking 650 drops a second")
  expect is_in_sight(tab, ring)
}

test "the card stays under the title for a beetle that it wouldn't hide" {
  set_time_limit(12m)
  (window, at) = each((on_its_side, vec2(79.4, 38.4)), (phone, western))
  tab = open_to_watch(window)
  tab.set_frame_rate(each(4, 20))
  watch_from_afar(tab, at, window)
  close_in_and_back_out(tab, window)
  tab.set_frame_rate(4)
  expect is_under_the_title(tab) and is_in_sight(tab, ring_from_afar(tab, at, window))
}

fn watch_the_western() -> BrowserTab {
  tab = open_to_watch(on_its_side)
  touch(tab, pixel_of(western, camera.opening_view(on_its_side), on_its_side))
  close_in_and_back_out(tab, on_its_side)
  tab
}

test "zoomed right out, the card is off a beetle that drinks and then walks down to the seeds" {
  set_time_limit(12m)
  tab = watch_the_western()
  var twin = twin_after(0)
  id = twin.beetles.first_where(beetle => (beetle.body.at - western).length() < 0.1)?.id
  var at = western
  tab.tap("Pause")
  for _ in 0..60 {
    wait(1s)
    twin.run_for(1)
    at = twin.beetles.first_where(beetle => beetle.id == id)?.body.at else panic("it has died")

    // Wherever the view has the whole field, the ring is within this circle.
    reach = Circle { center: pixel_of(at, farthest_view(on_its_side), on_its_side), radius: 44 }
    expect not card(tab).overlaps(reach.box())
  }

  expect (at - vec2(43, 29)).length() < 4
}

test "zoomed right out, a tap on the card's words raises no ridge" {
  set_time_limit(12m)
  tab = watch_the_western()
  tab.tap("Ridge")
  touch(tab, vec2(F32(card(tab).x), F32(card(tab).y)) + vec2(100, 20))
  expect tab.is_visible("Drinking 650 drops a second")
  hurry(tab, 113)
  tab.tap("Journal")
  expect tab.texts(css(".entry dd"))[1] == "14,213,603"
}

test "zoomed right out, a tap picks Send's spot, through the card if it's there" {
  set_time_limit(12m)
  tab = watch_the_western()
  tab.tap("Send")
  touch(tab, pixel_of(vec2(74, 33), farthest_view(on_its_side), on_its_side))
  expect tab.is_visible("It will weigh your spot when time moves on.")
}

test "after a pinch right out and back in, nothing covers the beetle" {
  set_time_limit(12m)
  tab = watch_the_western()
  pinch(tab, on_its_side, 4)
  ring = find_ring(tab, after: 4s)
  expect is_in_sight(tab, ring) and ring.radius > 20
}

// ## Any beetle, in any window

// Draws the next frame, in which the card has to fit and be off the ring. If it has moved since the
// frame before, the beetle has to be where it was.
fn expect_way_made(tab: BrowserTab, guess: Vec2, frame: Duration = 250ms) -> Circle {
  before = card(tab)
  tab.set_gpu_drawing(true)
  wait(frame)
  ring = ring_near(tab, guess)
  tab.set_gpu_drawing(false)
  expect card_fits(tab) and not card(tab).overlaps(ring.box())
  expect card(tab) == before or before.overlaps(Circle { ..ring, radius: ring.radius + 3 }.box())
  ring
}

fn nearest_beetle(twin: World, place: Vec2) -> Vec2 {
  twin.beetles
      .filter(beetle => beetle.pose.depth < 1)
      .min_by(beetle => (beetle.body.at - place).length())?.body.at
    else panic("all are buried")
}

// Draws a beetle that's about where the card first appears.
fn beetle_by_the_card(twin: World, view: Camera2d, window: Vec2, edit dice: Dice) -> Vec2 {
  pixel = vec2(dice.between(70, 290), dice.between(100, 280))
  nearest_beetle(twin, view.top_left + pixel / window * view.size)
}

// The field has the least room to move in those that are nearest to its own shape.
const windows: List<Vec2> = [
  phone,
  vec2(600, 664),
  on_its_side,
  vec2(664, 423),
  vec2(900, 574),
  vec2(844, 390),
]

test "in any window, the card is off the beetle when the view is right out, or nearly" {
  set_time_limit(20m)
  window = windows[each(0..windows.size)]
  var dice = Dice(u32((window.x + window.y).to_int_clamped()))
  (twin, view) = (twin_after(0), farthest_view(window))
  for _ in 0..2 {
    (tab, at) = (open_to_watch(window), beetle_by_the_card(twin, view, window, edit dice))
    watch_from_afar(tab, at, window)
    wait(3s)
    pinch_right_out(tab, window)
    _ = expect_way_made(tab, pixel_of(at, view, window))
    wait(3s)
    ring = expect_way_made(tab, pixel_of(at, view, window))
    pinch(tab, window, dice.between(1, 1.2))
    _ = expect_way_made(tab, ring.center)
    tab.close()
  }
}

test "the card is off the beetle from the moment that it's tapped, and the view doesn't jump" {
  set_time_limit(20m)
  window = each(phone, on_its_side)
  var dice = Dice(u32(window.x.to_int_clamped()))
  (twin, view) = (twin_after(0), camera.opening_view(window))
  for _ in 0..3 {
    (tab, at) = (open_to_watch(window), beetle_by_the_card(twin, view, window, edit dice))
    tab.set_frame_rate(20)
    var pixel = pixel_of(at, view, window)
    touch(tab, pixel)
    for _ in 0..4 {
      ring = expect_way_made(tab, pixel, frame: 50ms)
      expect (ring.center - pixel).length() < 70
      pixel = ring.center
    }

    wait(3s)
    tab.set_frame_rate(4)
    expect is_in_sight(tab, find_ring(tab))
    tab.close()
  }
}

test "the card is off a beetle that skirts it as the camera closes in" {
  set_time_limit(12m)
  (tab, at) = (open_to_watch(phone), nearest_beetle(twin_after(0), vec2(50, 30)))
  tab.set_frame_rate(20)
  watch_from_afar(tab, at, phone)
  var pixel = pixel_of(at, farthest_view(phone), phone)
  for _ in 0..6 { pixel = expect_way_made(tab, pixel, frame: 50ms).center }
  expect is_under_the_title(tab)
}

test "zoomed right out, the card makes way for a walker from the east or the south, just once" {
  set_time_limit(20m)
  (seconds, at, window, approach) =
    each((0, vec2(51.3, 44.3), vec2(680, 433), 3s), (40, vec2(24.1, 59.8), on_its_side, 750ms))
  tab = pause_after(seconds)
  resize(tab, window)
  tab.tap("Watch")
  watch_from_afar(tab, at, window)
  pinch_right_out(tab, window)
  tab.tap("Pause")
  wait(approach)
  expect is_under_the_title(tab)

  var pixel = pixel_of(at, farthest_view(window), window)
  for _ in 0..8 { pixel = expect_way_made(tab, pixel).center }
  moved = card(tab)
  expect not is_under_the_title(tab)

  // It stays there, though the view has closed in and left room under the title.
  tab.tap("Pause")
  pinch(tab, window, 4)
  wait(3s)
  expect card(tab).x == moved.x and card(tab).y == moved.y
}

// In a window this narrow, an ordinary excuse takes a third line.
test "the card is off the beetle when an excuse makes it taller" {
  set_time_limit(12m)
  (tall, window, at) = (vec2(330, 1000), vec2(330, 720), vec2(15.4, 9.6))
  tab = open_to_watch(tall)
  watch_from_afar(tab, at, tall)
  pinch_right_out(tab, tall)
  tab.tap("Send")
  touch(tab, pixel_of(vec2(18.1, 21.3), farthest_view(tall), tall))
  wait(1s)

  // In the shorter window, the view holds the beetle just below the card.
  resize(tab, window)
  wait(1s)
  short = card(tab)
  tab.tap("Pause")
  ring = ring_from_afar(tab, at, window)
  expect is_under_the_title(tab) and card(tab).height > short.height
  expect not card(tab).overlaps(ring.box())
}

test "a card that has made way goes back for another beetle, the journal or a smaller window" {
  set_time_limit(12m)
  tab = watch_the_western()
  touch(tab, pixel_of(western, farthest_view(on_its_side), on_its_side))
  expect not is_under_the_title(tab)
  match each("another", "journal", "smaller") {
    "another" => touch(tab, pixel_of(vec2(62, 35), farthest_view(on_its_side), on_its_side))
    "journal" => {
      pinch(tab, on_its_side, 4)
      tab.tap("Journal")
    }
    else => tab.resize(568, 320)
  }

  wait(250ms)
  expect is_under_the_title(tab)
}
