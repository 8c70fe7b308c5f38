// The card never covers the watched beetle, even when the view has no room to move.
import shading { Vec2, vec2 }
import test_tabs { BrowserTab, css, wait }
import ./desert/dice { Dice }
import ./desert/field
import ./desert/fixtures { beetle_at, beetle_in, free_crest, lee_beetle }
import ./desert/world { World }
import ./testing/inputs {
  closing_in, finger, pinch, pinch_right_out, tap_field, watch, watch_from_afar,
}
import ./testing/pixels { pixel_color }
import ./testing/rings { Circle, is_in_sight, scan_for_ring, trace_ring }
import ./testing/tabs {
  card_box, first_days_catch, is_in_window, open, pause_after, resize, untouched_first_days_catch,
}
import ./testing/twins { beetle_nearest, twin_after, western_beetle }
import ./testing/views { View, farthest_view, opening_view, phone, phone_on_its_side }

with test_tabs

const far_on_its_side = farthest_view(phone_on_its_side)

// Lets the camera close in, pinches right out, and waits.
fn close_in_and_back_out(tab: BrowserTab) {
  wait(closing_in)
  pinch_right_out(tab)
  wait(3s)
}

fn is_under_the_title(tab: BrowserTab) -> Bool {
  title = tab.bounding_box(css("header"))
  card_box(tab).x == title.x and card_box(tab).y == title.y + title.height + 8.0
}

// Whether the card is all in the window, and off the title, the dial and the toolbar.
fn card_fits(tab: BrowserTab) -> Bool {
  box = card_box(tab)
  is_in_window(tab, box)
    and not tab.bounding_boxes(css("header, .dial, .toolbar")).any(panel => panel.overlaps(box))
}

// The ring tells where the field's corners should be, and the picture has to have sand at each, and
// none just past the field on one side or the other.
fn shows_whole_field(tab: BrowserTab, ring: Circle, at: Vec2, window: Vec2) -> Bool {
  unit = farthest_view(window).pixels_per_unit()
  low = ring.center - at * unit
  high = low + field.size * unit
  past = if low.x > window.x - high.x { low.x - unit } else { high.x + unit }
  dark = pixel_color(tab, vec2(past, ring.center.y)).b
  min(low.x, low.y) > -1.5
    and max(high.x - window.x, high.y - window.y) < 1.5
    and [vec2(1, 1), vec2(119, 1), vec2(1, 74), vec2(119, 74)].all(corner => {
      pixel_color(tab, low + corner * unit).b > dark + 15
    })
}

test "zoomed right out on a phone that's on its side, a beetle in the west is in sight" {
  set_time_limit(12m)
  (window, at) = each((phone_on_its_side, western_beetle), (vec2(844, 390), vec2(4.4, 31.5)))
  tab = open(window: window, is_paused: true)
  watch(tab, at, opening_view(window), by: finger)
  close_in_and_back_out(tab)
  ring = trace_ring(tab, farthest_view(window).pixel_of(at))
  expect shows_whole_field(tab, ring, at, window) and card_fits(tab)
  expect at != western_beetle or tab.is_visible("Drinking 650 drops a second")
  expect is_in_sight(tab, ring)
}

test "the card stays under the title for a beetle that it wouldn't hide" {
  set_time_limit(12m)
  (window, at) = each((phone_on_its_side, lee_beetle), (phone, western_beetle))
  tab = open(window: window, is_paused: true)
  tab.set_frame_rate(each(4, 20))
  watch_from_afar(tab, at)
  close_in_and_back_out(tab)
  tab.set_frame_rate(4)
  expect is_under_the_title(tab)
    and is_in_sight(tab, trace_ring(tab, farthest_view(window).pixel_of(at)))
}

// The card has had to make way for the western beetle, as the view is right out.
fn open_with_card_moved() -> BrowserTab {
  tab = open(window: phone_on_its_side, is_paused: true)
  watch(tab, western_beetle, opening_view(phone_on_its_side), by: finger)
  close_in_and_back_out(tab)
  tab
}

test "zoomed right out, the card is off a beetle that drinks and then walks down to the seeds" {
  set_time_limit(12m)
  tab = open_with_card_moved()
  var twin = twin_after(0)
  id = beetle_at(twin, western_beetle).id
  var at = western_beetle
  tab.tap("Pause")
  for _ in 0..60 {
    wait(1s)
    twin.run_for(1)
    at = beetle_in(twin, id).body.at

    // Wherever the view has the whole field, the ring is within this circle.
    reach = Circle { center: far_on_its_side.pixel_of(at), radius: 44 }
    expect not card_box(tab).overlaps(reach.box())
  }

  expect (at - vec2(43, 29)).length() < 4
}

test "zoomed right out, a tap on the card's words raises no ridge" {
  set_time_limit(12m)
  tab = open_with_card_moved()
  tab.tap("Ridge")
  finger.tap(tab, vec2(F32(card_box(tab).x), F32(card_box(tab).y)) + vec2(100, 20))
  expect tab.is_visible("Drinking 650 drops a second")
  expect first_days_catch(tab) == untouched_first_days_catch
}

test "zoomed right out, a tap picks Send's spot, through the card if it's there" {
  set_time_limit(12m)
  tab = open_with_card_moved()
  tab.tap("Send")
  tap_field(tab, free_crest, far_on_its_side, by: finger)
  expect tab.is_visible("It will weigh your spot when time moves on.")
}

test "after a pinch right out and back in, nothing covers the beetle" {
  set_time_limit(12m)
  tab = open_with_card_moved()
  pinch(tab, 4)
  ring = scan_for_ring(tab, after: 4s)
  expect is_in_sight(tab, ring) and ring.radius > 20
}

// ## Any beetle, in any window

// Draws the next frame, in which the card has to fit and be off the ring. If it has moved since the
// frame before, the beetle has to be where it was.
fn expect_way_made(tab: BrowserTab, guess: Vec2, frame: Duration = 250ms) -> Circle {
  before = card_box(tab)
  ring = trace_ring(tab, guess, after: frame)
  expect card_fits(tab) and not card_box(tab).overlaps(ring.box())
  expect card_box(tab) == before
    or before.overlaps(Circle { ..ring, radius: ring.radius + 3 }.box())
  ring
}

// Picks a beetle that's about where the card first appears.
fn beetle_by_the_card(twin: World, view: View, edit dice: Dice) -> Vec2 {
  pixel = vec2(dice.between(70, 290), dice.between(100, 280))
  beetle_nearest(twin, view.place_under(pixel)).body.at
}

// The field has the least room to move in those that are nearest to its own shape.
const windows: List<Vec2> = [
  phone,
  vec2(600, 664),
  phone_on_its_side,
  vec2(664, 423),
  vec2(900, 574),
  vec2(844, 390),
]

test "in any window, the card is off the beetle when the view is right out, or nearly" {
  set_time_limit(20m)
  window = windows[each(0..windows.size)]
  var dice = Dice(u32((window.x + window.y).to_int_clamped()))
  (twin, view) = (twin_after(0), farthest_view(window))
  for _ in 0..2 {
    (tab, at) = (open(window: window, is_paused: true), beetle_by_the_card(twin, view, edit dice))
    watch_from_afar(tab, at)
    wait(3s)
    pinch_right_out(tab)
    _ = expect_way_made(tab, view.pixel_of(at))
    wait(3s)
    ring = expect_way_made(tab, view.pixel_of(at))
    pinch(tab, dice.between(1, 1.2))
    _ = expect_way_made(tab, ring.center)
    tab.close()
  }
}

test "the card is off the beetle from the moment that it's tapped, and the view doesn't jump" {
  set_time_limit(20m)
  window = each(phone, phone_on_its_side)
  var dice = Dice(u32(window.x.to_int_clamped()))
  (twin, view) = (twin_after(0), opening_view(window))
  for _ in 0..3 {
    (tab, at) = (open(window: window, is_paused: true), beetle_by_the_card(twin, view, edit dice))
    tab.set_frame_rate(20)
    var pixel = view.pixel_of(at)
    watch(tab, at, view, by: finger)
    for _ in 0..4 {
      ring = expect_way_made(tab, pixel, frame: 50ms)
      expect (ring.center - pixel).length() < 70
      pixel = ring.center
    }

    wait(3s)
    tab.set_frame_rate(4)
    expect is_in_sight(tab, scan_for_ring(tab))
    tab.close()
  }
}

test "the card is off a beetle that skirts it as the camera closes in" {
  set_time_limit(12m)
  tab = open(window: phone, is_paused: true)
  at = beetle_nearest(twin_after(0), vec2(50, 30)).body.at
  tab.set_frame_rate(20)
  watch_from_afar(tab, at)
  var pixel = farthest_view(phone).pixel_of(at)
  for _ in 0..6 { pixel = expect_way_made(tab, pixel, frame: 50ms).center }
  expect is_under_the_title(tab)
}

test "zoomed right out, the card makes way for a walker from the east or the south, just once" {
  set_time_limit(20m)
  (seconds, at, window, approach) = each(
    (0, vec2(51.3, 44.3), vec2(680, 433), 3s),
    (40, vec2(24.1, 59.8), phone_on_its_side, 750ms),
  )
  tab = pause_after(seconds)
  resize(tab, window)
  watch_from_afar(tab, at)
  pinch_right_out(tab)
  tab.tap("Pause")
  wait(approach)
  expect is_under_the_title(tab)

  var pixel = farthest_view(window).pixel_of(at)
  for _ in 0..8 { pixel = expect_way_made(tab, pixel).center }
  moved = card_box(tab)
  expect not is_under_the_title(tab)

  // It stays there, though the view has closed in and left room under the title.
  tab.tap("Pause")
  pinch(tab, 4)
  wait(3s)
  expect card_box(tab).x == moved.x and card_box(tab).y == moved.y
}

// In a window this narrow, an ordinary excuse takes a third line.
test "the card is off the beetle when an excuse makes it taller" {
  set_time_limit(12m)
  (tall, window, at) = (vec2(330, 1000), vec2(330, 720), vec2(15.4, 9.6))
  tab = open(window: tall, is_paused: true)
  watch_from_afar(tab, at)
  pinch_right_out(tab)
  tab.tap("Send")
  tap_field(tab, vec2(18.1, 21.3), farthest_view(tall), by: finger)
  wait(1s)

  // In the shorter window, the view holds the beetle just below the card.
  resize(tab, window)
  wait(1s)
  short = card_box(tab)
  tab.tap("Pause")
  ring = trace_ring(tab, farthest_view(window).pixel_of(at))
  expect is_under_the_title(tab) and card_box(tab).height > short.height
  expect not card_box(tab).overlaps(ring.box())
}

test "a card that has made way goes back for another beetle, the journal or a smaller window" {
  set_time_limit(12m)
  tab = open_with_card_moved()
  tap_field(tab, western_beetle, far_on_its_side, by: finger)
  expect not is_under_the_title(tab)
  match each("another", "journal", "smaller") {
    "another" => tap_field(tab, vec2(62, 35), far_on_its_side, by: finger)
    "journal" => {
      pinch(tab, 4)
      tab.tap("Journal")
    }
    else => tab.resize(568, 320)
  }

  wait(250ms)
  expect is_under_the_title(tab)
}
