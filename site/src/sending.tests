// Sending a watched beetle, as the page shows it.
import shading { Vec2, vec2 }
import test_tabs { BrowserTab, becomes_true, css, wait }
import ./desert/beetle { Beetle }
import ./desert/fixtures { beetle_at, beetle_in, free_crest, held_crest, lee_beetle }
import ./testing/inputs {
  closing_in, drag_field, finger, pinch, pinch_right_out, press_key, send_to, tab_to, tap_field,
  watch,
}
import ./testing/pixels { look }
import ./testing/rings { color_in_key, has_ring, is_in_sight, scan_for_ring }
import ./testing/tabs {
  card_heading, card_thought, card_water, early_catch, first_days_catch, hurry, open, play,
  untouched_early_catch, untouched_first_days_catch,
}
import ./testing/twins { twin_after }
import ./testing/views { close_view, farthest_view, large_desk, opening_view, phone }
import ./tools { Tool }

with test_tabs

const walking = "Walking to a better stance"
const waiting = "It will weigh your spot when time moves on."
const taken = "It didn't go, as the spot is taken by another beetle."

fn lee_beetle_at_first() -> Beetle { beetle_at(twin_after(0), lee_beetle) }

// No frame passes, so the view is still as it opened.
fn open_with_card() -> BrowserTab {
  tab = open(is_paused: true)
  watch(tab, lee_beetle)
  tab
}

fn shows_aiming(tab: BrowserTab) -> Bool { tab.attribute("Send", "aria-pressed") == "true" }

// The beetle in the lee has just been sent to the free crest, while the world is paused.
fn expect_a_good_trip(tab: BrowserTab) {
  expect tab.is_visible(waiting)
    and card_heading(tab).starts_with("Drinking ")
    and not shows_aiming(tab)
  play(tab, 1s)
  expect card_heading(tab) == walking and not tab.is_visible(waiting) and not tab.is_visible(taken)
  play(tab, 3s)
  expect card_heading(tab).starts_with("Drinking ")
  play(tab, 4s)
  expect card_water(tab) > 9000.0
}

test "a beetle waits while paused, and then walks to the later of two spots and drinks" {
  set_time_limit(12m)
  tab = open_with_card()
  if each(false, true) { send_to(tab, held_crest) }
  send_to(tab, free_crest)
  wait(2s)
  expect card_water(tab).is_near(F64(lee_beetle_at_first().body.water), 0.5)
  expect_a_good_trip(tab)
}

test "the green ring is on the spot while the beetle is going, and not if it isn't" {
  set_time_limit(12m)
  (tab, spot) = (open_with_card(), each(free_crest, held_crest))
  send_to(tab, spot)
  play(tab, 1s)
  look(tab, after: closing_in)
  var twin = twin_after(0)
  id = lee_beetle_at_first().id
  twin.send(id, spot)
  twin.run_for(1)
  view = close_view(beetle_in(twin, id).body.at)
  is_ringed = has_ring(tab, view, spot, 0.5, color_in_key(tab, "Green"))
  expect (is_ringed, card_heading(tab) == walking) == (spot == free_crest, spot == free_crest)
  expect tab.is_visible(taken) == (spot == held_crest)
}

test "an excuse stays for five seconds at any pace, and for as long as the world is paused" {
  set_time_limit(12m)
  tab = open_with_card()
  send_to(tab, held_crest)
  play(tab, 250ms)
  wait(20s)
  tab.click(each("Pause", "Hurry"))
  wait(5s)
  expect tab.is_visible(taken)
  wait(4s)
  expect not tab.is_visible(taken)

  // The fog has ended, and a new excuse has its own time.
  tab.click("Pause")
  hurry(tab, 40)
  tab.click("Pause")
  for _ in 0..2 {
    tab.click("Send")
    tab.press("enter")
    wait(6s)
    expect tab.is_visible("It didn't go, as it's too late to catch today's fog there.")
  }
}

test "with Ridge chosen, a beetle can be sent over the old crest to a new ridge" {
  set_time_limit(12m)
  tab = open_with_card()
  tab.click("Ridge")
  drag_field(tab, vec2(65, 14), vec2(64, 56))
  send_to(tab, vec2(64.5, 38))
  play(tab, 1s)
  expect card_heading(tab) == walking
  tab.click("Pause")
  expect becomes_true(6s, () => card_heading(tab).starts_with("Drinking "))
  expect not tab.has_text(css(".card"), "stopped short")
}

fn catch_after(tool: Str, work: fn(BrowserTab)) -> Text {
  tab = open_with_card()
  tab.click(tool)
  work(tab)
  caught = early_catch(tab)
  tab.close()
  caught
}

test "the tap that picks a spot does nothing else, with any tool" {
  set_time_limit(12m)
  caught = catch_after(each("Ridge", "Scoop", "Wind", "Watch"), tab => {
    send_to(tab, held_crest)
    expect tab.is_visible(waiting)
  })

  expect caught == untouched_early_catch()
}

test "after a second press of Send, a tap raises the sand as it always did" {
  set_time_limit(12m)
  canceled = catch_after("Ridge", tab => {
    for _ in 0..2 { tab.click("Send") }
    tap_field(tab, vec2(77, 36))
  })

  expect canceled == catch_after("Ridge", tab => tap_field(tab, vec2(77, 36)))
  expect canceled != untouched_early_catch()
}

test "Escape cancels Send, and the day is as it always was" {
  set_time_limit(12m)
  tab = open_with_card()
  tab.click("Send")
  expect shows_aiming(tab) and tab.is_visible("Pick the spot to send it to.")
  tab.press("escape")
  expect not shows_aiming(tab)
  expect first_days_catch(tab) == untouched_first_days_catch
}

test "a pan or new dunes end the watching, and cancel Send" {
  set_time_limit(12m)
  tab = open_with_card()
  tab.click("Send")
  if each(false, true) {
    tab.click("New dunes")
  } else {
    drag_field(tab, lee_beetle, lee_beetle + vec2(0, 3))
  }

  expect not tab.is_visible(css(".card"))
  for x in 4..10 {
    if not tab.is_visible(css(".card")) { tap_field(tab, vec2(F32(x) * 10, 37)) }
  }

  expect not shows_aiming(tab) and not tab.is_visible(waiting)
}

fn hold(tab: BrowserTab, key: Str) {
  tab.key_down(key)
  for _ in 0..3 { tab.key_repeat(key) }
  tab.key_up(key)
}

test "the keyboard alone can watch a beetle and send it, and a held Enter does no more" {
  set_time_limit(12m)
  tab = open(is_paused: true)
  tab_to(tab, "Watch")
  tab.press("enter")
  tab_to(tab, css("canvas"))
  press_key(tab, "right", 8)
  tab.press("enter")
  wait(closing_in)
  tab_to(tab, "Send")
  hold(tab, "enter")
  expect shows_aiming(tab)

  // The beetle is now in the middle, and each press moves the cursor by 0.7.
  press_key(tab, "left", 16)
  press_key(tab, "up", 8)
  hold(tab, "enter")
  expect_a_good_trip(tab)
}

// ## Other beetles, in a larger window

const large_opening = opening_view(large_desk)
const large_farthest = farthest_view(large_desk)

// This one dies at the first midnight.
const eastern_beetle = vec2(106.9, 48.2)

test "the card says that a trip stopped short, when a ridge rises in its way" {
  set_time_limit(12m)
  tab = open(window: large_desk, is_paused: true)
  watch(tab, vec2(95.3, 33.5), large_opening)
  send_to(tab, vec2(107, 33), large_opening)
  play(tab, 500ms)
  expect card_heading(tab) == walking

  tab.click("Ridge")
  pinch_right_out(tab)
  tap_field(tab, vec2(102, 33), large_farthest)
  play(tab, 3s)
  expect card_thought(tab) == "It stopped short of your spot, as the walk was costing too much."
}

test "the card says that a walk is too long for a beetle's patience" {
  set_time_limit(12m)
  tab = open(window: large_desk, is_paused: true)
  watch(tab, eastern_beetle, large_opening)
  send_to(tab, vec2(10, 30), large_opening)
  play(tab, 500ms)
  expect card_heading(tab).starts_with("Drinking ")
  expect card_thought(tab) == "It didn't go, as it hadn't the patience for so long a walk."
}

test "Send waits all day for its spot, and the beetle's death cancels it" {
  set_time_limit(20m)
  tab = open(window: large_desk, is_paused: true)
  watch(tab, eastern_beetle, large_opening)
  tab.click("Ridge")
  tab.click("Send")
  hurry(tab, 110)
  expect card_thought(tab) == "Pick the spot to send it to."
  hurry(tab, 4)
  expect not tab.is_visible(css(".card")) and tab.is_visible(Tool.ridge.hint)

  pinch_right_out(tab)
  tap_field(tab, vec2(65, 35), large_farthest)
  hurry(tab, 130)
  tab.click("Journal")
  figures = tab.texts(css(".entry dd"))
  expect figures[11] == "12,619,781" and figures[1] != figures[11]
}

test "a walker takes a worse spot than it had chosen, and what it has spent still counts" {
  set_time_limit(12m)
  tab = open(window: large_desk, is_paused: true)
  watch(tab, vec2(102.1, 41.3), large_opening)
  expect card_thought(tab) == "It expects to gain 28,554 drops, and has spent 2,673."
  send_to(tab, vec2(102, 40), large_opening)
  play(tab, 250ms)
  figures = card_thought(tab).replace(",", "").replace(".", "").words().list()
  [gain, spent] = figures.filter_map(word => word.to_int()) else panic("it has two figures")
  expect card_heading(tab) == walking and 3000 < gain < 4500 and spent > 2673
}

// ## On a phone

fn open_with_card_on_phone() -> BrowserTab {
  tab = open(window: phone, is_paused: true)
  watch(tab, lee_beetle, opening_view(phone), by: finger)
  wait(closing_in)
  tab
}

test "on a phone, a touch sends a beetle to a spot that's under the card, or learns why not" {
  set_time_limit(12m)
  (tab, spot) = (open_with_card_on_phone(), each(free_crest, held_crest))
  button = tab.bounding_box("Send")
  tab.tap("Send")
  expect tab.bounding_box("Send") == button and button.height > 39.0
  tap_field(tab, spot, close_view(lee_beetle_at_first().body.at, window: phone), by: finger)
  if spot == free_crest { return expect_a_good_trip(tab) }
  play(tab, 1s)
  expect tab.is_visible(taken) and card_heading(tab).starts_with("Drinking ")
  expect is_in_sight(tab, scan_for_ring(tab))
}

test "on a phone, a pinch doesn't cancel Send, and the card keeps off the walker at any zoom" {
  set_time_limit(12m)
  (tab, spread) = (open_with_card_on_phone(), each(F32(1), 2))
  tab.tap("Send")
  pinch(tab, spread, about: phone / 2, slide: vec2(35, 8))
  wait(4s)
  expect shows_aiming(tab)

  // This is just worth the walk north, and is in the window at either zoom.
  (spot, ring) = (vec2(76.4, 33.6), scan_for_ring(tab))
  unit = 3.5 * spread * opening_view(phone).pixels_per_unit()
  expect (ring.radius - unit * 1.2).abs() < 2
  finger.tap(tab, ring.center + (spot - lee_beetle_at_first().body.at) * unit)
  tab.click("Pause")
  for _ in 0..6 {
    expect is_in_sight(tab, scan_for_ring(tab)) and card_heading(tab) == walking
  }
}
