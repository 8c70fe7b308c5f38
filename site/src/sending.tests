// Sending a watched beetle, as the page shows it.
import shading { Camera2d, Vec2, vec2 }
import test_tabs { BrowserTab, becomes_true, css, wait }
import ./camera
import ./desert/beetle { Beetle }
import ./desert/body
import ./desert/world { World }
import ./viewer {
  close_on, color_in_key, drag, find_ring, has_ring, hurry, is_in_sight, look, open, phone, tab_to,
  twin_after, whole_field,
}

with test_tabs

const lee = vec2(79.4, 38.4)
const free_crest = vec2(74, 33)
const held_crest = vec2(74.9, 36.9)

const walking = "Walking to a better stance"
const waiting = "It will weigh your spot when time moves on."
const taken = "It didn't go, as the spot is taken by another beetle."

// The beetle that's stuck in the lee as the page opens.
fn stuck() -> Beetle {
  twin_after(0).beetles.first_where(beetle => (beetle.body.at - lee).length() < 0.1)
    else panic("it isn't there")
}

fn stuck_in(twin: World) -> Beetle {
  id = stuck().id
  twin.beetles.first_where(beetle => beetle.id == id) else panic("it has died")
}

fn tap(tab: BrowserTab, at: Vec2, view: Camera2d = whole_field) { drag(tab, at, at, view) }

// No frame passes, so the whole field is still in view.
fn watch_the_stuck() -> BrowserTab {
  tab = open(is_paused: true)
  tab.click("Watch")
  tap(tab, lee)
  tab
}

fn send(tab: BrowserTab, to: Vec2, view: Camera2d = whole_field) {
  tab.click("Send")
  tap(tab, to, view)
}

fn play(tab: BrowserTab, time: Duration) {
  tab.click("Pause")
  wait(time)
  tab.click("Pause")
}

fn heading(tab: BrowserTab) -> Text { tab.texts(css(".card p"))[0] }

fn is_aiming(tab: BrowserTab) -> Bool { tab.attribute("Send", "aria-pressed") == "true" }

fn water(tab: BrowserTab) -> F64 {
  share = tab.attribute(css(".card label:first-of-type meter"), "value")?.to_float()
    else panic("the card has no water")
  share * body.most_water
}

// The ticket's first case, from when the spot has been picked.
fn expect_a_good_trip(tab: BrowserTab) {
  expect tab.is_visible(waiting) and heading(tab).starts_with("Drinking ") and not is_aiming(tab)
  play(tab, 1s)
  expect heading(tab) == walking and not tab.is_visible(waiting) and not tab.is_visible(taken)
  play(tab, 3s)
  expect heading(tab).starts_with("Drinking ")
  play(tab, 4s)
  expect water(tab) > 9000.0
}

test "a beetle waits while paused, and then walks to the later of two spots and drinks" {
  set_time_limit(12m)
  tab = watch_the_stuck()
  if each(false, true) { send(tab, held_crest) }
  send(tab, free_crest)
  wait(2s)
  expect water(tab).is_near(F64(stuck().body.water), 0.5)
  expect_a_good_trip(tab)
}

test "the green ring is on the spot while the beetle is going, and not if it isn't" {
  set_time_limit(12m)
  (tab, spot) = (watch_the_stuck(), each(free_crest, held_crest))
  send(tab, spot)
  play(tab, 1s)
  look(tab, after: 4s)
  var twin = twin_after(0)
  twin.send(stuck().id, spot)
  twin.run_for(1)
  is_ringed = has_ring(tab, close_on(stuck_in(twin)), spot, 0.5, color_in_key(tab, "Green"))
  expect (is_ringed, heading(tab) == walking) == (spot == free_crest, spot == free_crest)
  expect tab.is_visible(taken) == (spot == held_crest)
}

test "an excuse stays for five seconds at any pace, and for as long as the world is paused" {
  set_time_limit(12m)
  tab = watch_the_stuck()
  send(tab, held_crest)
  play(tab, 250ms)
  wait(20s)
  tab.click(each("Pause", "Hurry"))
  wait(5s)
  expect tab.is_visible(taken)
  wait(4s)
  expect not tab.is_visible(taken)

  // The fog has ended, and a new excuse has its own time.
  tab.click("Pause")
  hurry(tab, 40)
  tab.click("Pause")
  for _ in 0..2 {
    tab.click("Send")
    tab.press("enter")
    wait(6s)
    expect tab.is_visible("It didn't go, as it's too late to catch today's fog there.")
  }
}

fn caught_so_far(tab: BrowserTab) -> Text {
  tab.click("Journal")
  caught = tab.texts(css(".today dd"))[0]
  tab.click("Journal")
  caught
}

test "with Ridge chosen, a beetle can be sent over the old crest to a new ridge" {
  set_time_limit(12m)
  tab = watch_the_stuck()
  tab.click("Ridge")
  drag(tab, vec2(65, 14), vec2(64, 56))
  send(tab, vec2(64.5, 38))
  play(tab, 1s)
  expect heading(tab) == walking
  tab.click("Pause")
  expect becomes_true(6s, () => heading(tab).starts_with("Drinking "))
  expect not tab.has_text(css(".card"), "stopped short")
}

// What the colony has caught after three seconds, which any change to the sand would alter.
fn catch_after(tool: Str, work: fn(BrowserTab)) -> Text {
  tab = watch_the_stuck()
  tab.click(tool)
  work(tab)
  play(tab, 3s)
  caught = caught_so_far(tab)
  tab.close()
  caught
}

test "the tap that picks a spot does nothing else, with any tool" {
  set_time_limit(12m)
  caught = catch_after(each("Ridge", "Scoop", "Wind", "Watch"), tab => {
    send(tab, held_crest)
    expect tab.is_visible(waiting)
  })

  expect caught == twin_after(3).ledger.today.caught.with_commas()
}

test "after a second press of Send, a tap raises the sand as it always did" {
  set_time_limit(12m)
  canceled = catch_after("Ridge", tab => {
    for _ in 0..2 { tab.click("Send") }
    tap(tab, vec2(77, 36))
  })

  expect canceled == catch_after("Ridge", tab => tap(tab, vec2(77, 36)))
  expect canceled != twin_after(3).ledger.today.caught.with_commas()
}

test "Escape cancels Send, and the day is as it always was" {
  set_time_limit(12m)
  tab = watch_the_stuck()
  tab.click("Send")
  expect is_aiming(tab) and tab.is_visible("Pick the spot to send it to.")
  tab.press("escape")
  expect not is_aiming(tab)
  hurry(tab, 113)
  tab.click("Journal")
  expect tab.texts(css(".entry dd"))[1] == "14,213,603"
}

test "a pan or new dunes end the watching, and cancel Send" {
  set_time_limit(12m)
  tab = watch_the_stuck()
  tab.click("Send")
  if each(false, true) { tab.click("New dunes") } else { drag(tab, lee, lee + vec2(0, 3)) }
  expect not tab.is_visible(css(".card"))
  for x in 4..10 {
    if not tab.is_visible(css(".card")) { tap(tab, vec2(F32(x) * 10, 37)) }
  }

  expect not is_aiming(tab) and not tab.is_visible(waiting)
}

fn hold(tab: BrowserTab, key: Str) {
  tab.key_down(key)
  for _ in 0..3 { tab.key_repeat(key) }
  tab.key_up(key)
}

test "the keyboard alone can watch a beetle and send it, and a held Enter does no more" {
  set_time_limit(12m)
  tab = open(is_paused: true)
  tab_to(tab, "Watch")
  tab.press("enter")
  tab_to(tab, css("canvas"))
  for _ in 0..8 { tab.press("right") }
  tab.press("enter")
  wait(4s)
  tab_to(tab, "Send")
  hold(tab, "enter")
  expect is_aiming(tab)

  // The beetle is now in the middle, and each press moves the cursor by 0.7.
  for _ in 0..16 { tab.press("left") }
  for _ in 0..8 { tab.press("up") }
  hold(tab, "enter")
  expect_a_good_trip(tab)
}

// ## On a phone

fn on_phone(at: Vec2, view: Camera2d) -> Vec2 { (at - view.top_left) / view.size * phone }

fn touch(tab: BrowserTab, at: Vec2, view: Camera2d) {
  pixel = on_phone(at, view)
  tab.finger_down(css("canvas"), F64(pixel.x), F64(pixel.y))
  tab.finger_up()
}

fn watch_by_touch() -> BrowserTab {
  tab = open(is_paused: true)
  tab.resize(390, 664)
  tab.tap("Watch")
  touch(tab, lee, camera.opening_view(phone))
  wait(4s)
  tab
}

test "on a phone, a touch sends a beetle to a spot that's under the card, or learns why not" {
  set_time_limit(12m)
  (tab, spot) = (watch_by_touch(), each(free_crest, held_crest))
  button = tab.bounding_box("Send")
  tab.tap("Send")
  expect tab.bounding_box("Send") == button and button.height > 39.0
  touch(tab, spot, close_on(stuck(), phone))
  if spot == free_crest { return expect_a_good_trip(tab) }
  play(tab, 1s)
  expect tab.is_visible(taken) and heading(tab).starts_with("Drinking ")
  expect is_in_sight(tab, find_ring(tab))
}

test "on a phone, a pinch doesn't cancel Send, and the card keeps off the walker at any zoom" {
  set_time_limit(12m)
  (tab, spread) = (watch_by_touch(), each(F32(1), 2))
  tab.tap("Send")
  tab.finger_down(css("canvas"), 145.0, 332.0, finger: 1)
  tab.finger_down(css("canvas"), 245.0, 332.0, finger: 2)
  tab.finger_move(css("canvas"), 195.0 - F64(spread) * 50.0, 332.0, finger: 1)
  tab.finger_move(css("canvas"), 195.0 + F64(spread) * 50.0, 332.0, finger: 2)
  tab.finger_up(finger: 1)
  tab.finger_move(css("canvas"), 330.0, 340.0, finger: 2)
  tab.finger_up(finger: 2)
  wait(4s)
  expect is_aiming(tab)

  // This is just worth the walk north, and is in the window at either zoom.
  (spot, ring) = (vec2(76.4, 33.6), find_ring(tab))
  unit = 3.5 * spread * phone.y / camera.opening_view(phone).size.y
  expect (ring.radius - unit * 1.2).abs() < 2
  viewer.finger_down(tab, ring.center + (spot - stuck().body.at) * unit)
  tab.finger_up()
  tab.click("Pause")
  for _ in 0..6 {
    expect is_in_sight(tab, find_ring(tab)) and heading(tab) == walking
  }
}
