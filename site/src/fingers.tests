// What fingers do on a phone while a beetle is watched.
import shading { Vec2, vec2 }
import test_tabs { BoundingBox, BrowserTab, css, wait }
import ./camera
import ./desert/dice { Dice }
import ./desert/wind
import ./hand { Tool }
import ./viewer {
  color_in_key, finger_down, finger_move, hurry, look, open, phone, twin_after, watch_on_phone,
}

with test_tabs

const walker = vec2(96.3, 18.1)
const drinker = vec2(79.4, 38.4)
const western = vec2(35.3, 31.1)

fn watch(at: Vec2) -> BrowserTab {
  tab = open(is_paused: true)
  watch_on_phone(tab, at)
  tab
}

// ## The wind

fn dial_angle(tab: BrowserTab) -> F32 {
  degrees = tab.attribute(css(".dial svg"), "aria-valuenow")?.to_int() else panic("it has no angle")
  F32(degrees).to_radians()
}

fn degrees_off(tab: BrowserTab, heading: Vec2) -> F32 {
  wind.turn_between(dial_angle(tab), heading.y.atan2(heading.x)).abs().to_degrees()
}

test "a drag with Wind turns the wind its own way while the camera follows a walker" {
  set_time_limit(12m)
  (pace, from, to, words) = each(
    ("Hurry", vec2(250, 400), vec2(150, 400), "Wind from E"),
    ("Hurry", vec2(250, 380), vec2(180, 450), "Wind from NE"),
    ("Pause", vec2(250, 450), vec2(180, 380), "Wind from SE"),
  )
  tab = watch(walker)
  tab.set_frame_rate(10)
  tab.tap("Wind")
  tab.tap(pace)
  wait(500ms)
  finger_down(tab, from)
  for fifth in 1..=5 {
    wait(100ms)
    finger_move(tab, from.mix(to, F32(fifth) / 5))
  }

  tab.finger_up()
  expect tab.texts(css(".dial p")) == [words] and degrees_off(tab, to - from) < 3
}

type CameraMove = following | hurrying | zooming | pulling_back

test "whatever the camera is doing, the wind blows the way that a finger or a mouse has gone" {
  set_time_limit(12m)
  camera_move = each(CameraMove.following, :hurrying, :zooming, :pulling_back)
  var dice = Dice(u32(Int(camera_move)))
  tab = watch(walker)
  tab.set_frame_rate(10)
  if camera_move == :pulling_back {
    finger_down(tab, vec2(20, 300))
    tab.finger_up()
    expect not tab.is_visible(css(".card"))
  }

  tab.tap("Wind")
  tab.tap(if camera_move == :hurrying { "Hurry" } else { "Pause" })
  for _ in 0..8 {
    (from, is_touch) = (vec2(195, 420) + dice.heading() * 60, dice.chance(0.5))
    move_to(tab, from, is_touch, is_down: false)
    for _ in 0..2 {
      wait(100ms)
      if camera_move == :zooming { tab.scroll_by(css("canvas"), 0.0, F64(dice.below(100) - 50)) }
      heading = dice.heading()
      move_to(tab, from + heading * 110, is_touch)
      expect degrees_off(tab, heading) < 1.1
    }

    let_go(tab, is_touch)
  }
}

// Drags a finger or the mouse to a pixel, or presses there if it isn't down yet.
fn move_to(tab: BrowserTab, pixel: Vec2, is_touch: Bool, is_down: Bool = true) {
  if is_touch {
    return if is_down { finger_move(tab, pixel) } else { finger_down(tab, pixel) }
  }

  tab.point_at(css("canvas"), F64(pixel.x), F64(pixel.y))
  if not is_down { tab.pointer_down() }
}

fn let_go(tab: BrowserTab, is_touch: Bool) {
  if is_touch { tab.finger_up() } else { tab.pointer_up() }
}

// ## The card

// This is on the card's words.
fn just_above_send(tab: BrowserTab) -> Vec2 {
  send = tab.bounding_box("Send")
  vec2(F32(send.x + send.width / 2.0), F32(send.y) - 20)
}

fn touch(tab: BrowserTab, from: Vec2, to: Vec2? = none) {
  finger_down(tab, from)
  if to is some(end) { finger_move(tab, end) }
  tab.finger_up()
}

// The card's words tell which beetle is watched.
fn card_and_dial(tab: BrowserTab) -> (List<Text>, F32) {
  (tab.texts(css(".card p")), dial_angle(tab))
}

test "a tap or a drag that just misses Send does nothing, with any tool" {
  set_time_limit(12m)
  tab = watch(drinker)
  before = card_and_dial(tab)
  for tool in Tool.all {
    tab.tap(tool.label)
    touch(tab, just_above_send(tab))
    touch(tab, just_above_send(tab), to: vec2(300, 450))
  }

  shown = card_and_dial(tab)
  hurry(tab, 113)
  tab.tap("Journal")
  expect tab.texts(css(".entry dd"))[1] == "14,213,603" and shown == before
}

test "while Send's spot is being picked, a tap goes through the card" {
  set_time_limit(12m)
  tab = watch(drinker)
  tab.tap("Send")
  touch(tab, just_above_send(tab))
  expect tab.is_visible("It will weigh your spot when time moves on.")
}

// What the colony has caught three seconds from now, which a change to the sand or the wind alters.
fn next_catch(tab: BrowserTab) -> Text {
  tab.tap("Pause")
  wait(3s)
  tab.tap("Journal")
  tab.texts(css(".today dd"))[0]
}

fn untouched_catch() -> Text { twin_after(3).ledger.today.caught.with_commas() }

fn anywhere_in(box: BoundingBox, edit dice: Dice) -> Vec2 {
  x = dice.between(F32(box.x) + 1, F32(box.x + box.width) - 1)
  vec2(x, dice.between(F32(box.y) + 1, F32(box.y + box.height) - 1))
}

fn is_on_send(tab: BrowserTab, pixel: Vec2) -> Bool {
  around = BoundingBox { x: F64(pixel.x) - 15.0, y: F64(pixel.y) - 15.0, width: 30.0, height: 30.0 }
  tab.bounding_box("Send").overlaps(around)
}

test "nothing that begins on the card changes the desert or the watching, but a tap for Send" {
  set_time_limit(12m)
  (width, height, at) = each((390, 664, drinker), (1280, 720, drinker), (664, 390, western))
  var dice = Dice(u32(width))
  tab = watch(at)
  tab.resize(width, height)

  // Zoomed right out, the card has to make way for this one.
  if at == western {
    for _ in 0..12 { tab.scroll_by(css("canvas"), 0.0, 300.0) }
    wait(3s)
  }

  window = BoundingBox { x: 0.0, y: 0.0, width: F64(width), height: F64(height) }
  for is_aiming in [false, true] {
    if is_aiming { tab.tap("Send") }
    before = card_and_dial(tab)
    for tool in Tool.all {
      tab.tap(tool.label)
      for _ in 0..6 {
        (from, is_touch) =
          (anywhere_in(tab.bounding_box(css(".card")), edit dice), dice.chance(0.5))
        if is_on_send(tab, from) { continue }
        move_to(tab, from, is_touch, is_down: false)
        for _ in 0..dice.below(2) + Int(is_aiming) {
          move_to(tab, from + vec2(0, 40), is_touch)
          move_to(tab, anywhere_in(window, edit dice), is_touch)
        }

        let_go(tab, is_touch)
        expect card_and_dial(tab) == before
      }
    }
  }

  expect next_catch(tab) == untouched_catch()
}

test "a drag that begins on the sand goes on under the card" {
  set_time_limit(12m)
  (beside, under) = (vec2(272, 250), vec2(100, 250))
  tab = watch(drinker)
  tab.tap("Wind")
  touch(tab, beside, to: under)
  expect tab.is_visible("Wind from E")

  // The shorter stroke ends just under the card's edge.
  catches = [beside - vec2(15, 0), under].map(end => {
    other = watch(drinker)
    other.tap("Ridge")
    touch(other, beside, to: end)
    next_catch(other)
  })

  expect catches[0] != catches[1]
}

// ## A pinch

// Whether the gold ring of a beetle in the middle of the window is as large as at this zoom.
fn is_ringed_at_zoom(tab: BrowserTab, zoom: F32) -> Bool {
  look(tab, after: 4s)
  tab.set_gpu_drawing(false)
  radius = 1.2 * zoom * phone.y / camera.opening_view(phone).size.y
  shown = tab.color_at(css("canvas"), F64(phone.x / 2), F64(phone.y / 2 + radius))
  viewer.is_like(shown, color_in_key(tab, "Gold"))
}

test "a pinch whose last finger slides keeps the beetle, and a fresh drag still lets it go" {
  set_time_limit(12m)
  (tool, slide) = each(("Watch", F32(1)), ("Watch", 30), ("Ridge", 30))
  tab = watch(drinker)
  before = card_and_dial(tab)
  tab.tap(tool)
  finger_down(tab, vec2(100, 420), finger: 1)
  finger_down(tab, vec2(300, 420), finger: 2)
  finger_move(tab, vec2(150, 420), finger: 1)
  finger_move(tab, vec2(250, 420), finger: 2)
  tab.finger_up(finger: 1)
  finger_move(tab, vec2(250 + slide, 420), finger: 2)
  tab.finger_up(finger: 2)
  expect card_and_dial(tab) == before and is_ringed_at_zoom(tab, 1.75)

  tab.tap("Watch")
  touch(tab, vec2(250, 420), to: vec2(150, 420))
  expect not tab.is_visible(css(".card")) and next_catch(tab) == untouched_catch()
}

// Puts a finger on the sand or the card's words, and returns where.
fn land(tab: BrowserTab, finger: Int, edit dice: Dice) -> Vec2 {
  pixel = anywhere_in(BoundingBox { x: 40.0, y: 120.0, width: 310.0, height: 400.0 }, edit dice)
  if is_on_send(tab, pixel) { return land(tab, finger, edit dice) }
  finger_down(tab, pixel, finger: finger)
  pixel
}

// Up to three fingers land, slide and lift in any order, once two have been down together.
fn pinch_at_random(tab: BrowserTab, edit dice: Dice) {
  var down = Map<Int, Vec2>()
  for finger in 1..=2 { down[finger] = land(tab, finger, edit dice) }
  while not down.is_empty() {
    finger = 1 + dice.below(3)
    if down.get(finger) is some(pixel) {
      finger_move(tab, pixel + dice.heading() * dice.between(1, 39), finger: finger)
      if dice.chance(0.1) { return tab.cancel_touch() }
      tab.finger_up(finger: finger)
      _ = down.swap_remove(finger)
    } else if dice.chance(0.2) {
      down[finger] = land(tab, finger, edit dice)
    }
  }
}

test "no pinch ends the watching or changes the desert, whichever tool is chosen" {
  set_time_limit(12m)
  is_aiming = each(false, true)
  var dice = Dice(u32(Int(is_aiming)))
  tab = watch(drinker)
  if is_aiming { tab.tap("Send") }
  before = card_and_dial(tab)
  for tool in Tool.all {
    tab.tap(tool.label)
    for _ in 0..4 {
      pinch_at_random(tab, edit dice)
      expect card_and_dial(tab) == before
    }
  }

  expect next_catch(tab) == untouched_catch()
}

test "a pinch with a finger on Send changes nothing, whichever lands and lifts first" {
  set_time_limit(12m)
  tab = watch(drinker)
  before = card_and_dial(tab)
  for tool in Tool.all {
    tab.tap(tool.label)
    for (is_send_first, slide) in [(true, 0), (true, 90), (false, 90)] {
      if is_send_first { tab.finger_down("Send", 30.0, 20.0, finger: 2) }
      finger_down(tab, vec2(200, 500))
      if not is_send_first { tab.finger_down("Send", 30.0, 20.0, finger: 2) }
      tab.finger_move("Send", 30.0, 90.0, finger: 2)
      if not is_send_first { tab.finger_up(finger: 2) }
      finger_move(tab, vec2(200, 500 - F32(slide)))
      tab.finger_up()
      if is_send_first { tab.finger_up(finger: 2) }
      expect card_and_dial(tab) == before
    }
  }

  expect next_catch(tab) == untouched_catch()
}

test "a pinch's first finger may slip before the second lands, but a real pan isn't taken back" {
  set_time_limit(12m)
  tab = watch(drinker)
  for (slip, is_kept) in [(20, true), (40, true), (100, false)] {
    finger_down(tab, vec2(50, 420), finger: 1)
    finger_move(tab, vec2(50 + F32(slip), 420), finger: 1)
    finger_down(tab, vec2(300, 420), finger: 2)
    finger_move(tab, vec2(280, 420), finger: 2)
    for finger in 1..=2 { tab.finger_up(finger: finger) }
    expect tab.is_visible(css(".card")) == is_kept
  }
}
