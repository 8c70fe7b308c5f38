// What fingers do on a phone while a beetle is watched.
import shading { Vec2, vec2 }
import test_tabs { BoundingBox, BrowserTab, css, wait }
import ./desert/dice { Dice }
import ./desert/fixtures { lee_beetle }
import ./desert/wind
import ./testing/inputs {
  Pointer, closing_in, finger, mouse, pinch, second_finger, watch_from_afar, wheel_right_out,
}
import ./testing/pixels { is_like, look, pixel_color }
import ./testing/rings { color_in_key }
import ./testing/tabs {
  card_box, early_catch, first_days_catch, open, resize, untouched_early_catch,
  untouched_first_days_catch,
}
import ./testing/twins { western_beetle }
import ./testing/views { opening_view, phone, phone_on_its_side }
import ./tools { Tool }

with test_tabs

const walking_beetle = vec2(96.3, 18.1)

fn open_closed_in(beetle: Vec2) -> BrowserTab {
  tab = open(window: phone, is_paused: true)
  watch_from_afar(tab, beetle)
  wait(closing_in)
  tab
}

fn either_pointer(edit dice: Dice) -> Pointer {
  if dice.chance(0.5) { finger } else { mouse }
}

// ## The wind

fn dial_angle(tab: BrowserTab) -> F32 {
  degrees = tab.attribute(css(".dial svg"), "aria-valuenow")?.to_int() else panic("it has no angle")
  F32(degrees).to_radians()
}

fn degrees_off(tab: BrowserTab, heading: Vec2) -> F32 {
  wind.turn_between(dial_angle(tab), heading.y.atan2(heading.x)).abs().to_degrees()
}

test "a drag with Wind turns the wind its own way while the camera follows a walker" {
  set_time_limit(12m)
  (pace, from, to, words) = each(
    ("Hurry", vec2(250, 400), vec2(150, 400), "Wind from E"),
    ("Hurry", vec2(250, 380), vec2(180, 450), "Wind from NE"),
    ("Pause", vec2(250, 450), vec2(180, 380), "Wind from SE"),
  )
  tab = open_closed_in(walking_beetle)
  tab.set_frame_rate(10)
  tab.tap("Wind")
  tab.tap(pace)
  wait(500ms)
  finger.press(tab, from)
  for fifth in 1..=5 {
    wait(100ms)
    finger.move(tab, from.mix(to, F32(fifth) / 5))
  }

  finger.lift(tab)
  expect tab.texts(css(".dial p")) == [words] and degrees_off(tab, to - from) < 3
}

type CameraMove = following | hurrying | zooming | pulling_back

test "whatever the camera is doing, the wind blows the way that a finger or a mouse has gone" {
  set_time_limit(12m)
  camera_move = each(CameraMove.following, :hurrying, :zooming, :pulling_back)
  var dice = Dice(u32(Int(camera_move)))
  tab = open_closed_in(walking_beetle)
  tab.set_frame_rate(10)
  if camera_move == :pulling_back {
    finger.tap(tab, vec2(20, 300))
    expect not tab.is_visible(css(".card"))
  }

  tab.tap("Wind")
  tab.tap(if camera_move == :hurrying { "Hurry" } else { "Pause" })
  for _ in 0..8 {
    (from, pointer) = (vec2(195, 420) + dice.heading() * 60, either_pointer(edit dice))
    pointer.press(tab, from)
    for _ in 0..2 {
      wait(100ms)
      if camera_move == :zooming { tab.scroll_by(css("canvas"), 0.0, F64(dice.below(100) - 50)) }
      heading = dice.heading()
      pointer.move(tab, from + heading * 110)
      expect degrees_off(tab, heading) < 1.1
    }

    pointer.lift(tab)
  }
}

// ## The card

// This is on the card's words.
fn just_above_send(tab: BrowserTab) -> Vec2 {
  send = tab.bounding_box("Send")
  vec2(F32(send.x + send.width / 2.0), F32(send.y) - 20)
}

// The card's words tell which beetle is watched.
fn card_and_dial(tab: BrowserTab) -> (List<Text>, F32) {
  (tab.texts(css(".card p")), dial_angle(tab))
}

test "a tap or a drag that just misses Send does nothing, with any tool" {
  set_time_limit(12m)
  tab = open_closed_in(lee_beetle)
  before = card_and_dial(tab)
  for tool in Tool.all {
    tab.tap(tool.label)
    finger.tap(tab, just_above_send(tab))
    finger.drag(tab, [just_above_send(tab), vec2(300, 450)])
  }

  expect card_and_dial(tab) == before
  expect first_days_catch(tab) == untouched_first_days_catch
}

test "while Send's spot is being picked, a tap goes through the card" {
  set_time_limit(12m)
  tab = open_closed_in(lee_beetle)
  tab.tap("Send")
  finger.tap(tab, just_above_send(tab))
  expect tab.is_visible("It will weigh your spot when time moves on.")
}

fn anywhere_in(box: BoundingBox, edit dice: Dice) -> Vec2 {
  x = dice.between(F32(box.x) + 1, F32(box.x + box.width) - 1)
  vec2(x, dice.between(F32(box.y) + 1, F32(box.y + box.height) - 1))
}

fn is_on_send(tab: BrowserTab, pixel: Vec2) -> Bool {
  around = BoundingBox { x: F64(pixel.x) - 15.0, y: F64(pixel.y) - 15.0, width: 30.0, height: 30.0 }
  tab.bounding_box("Send").overlaps(around)
}

test "nothing that begins on the card changes the desert or the watching, but a tap for Send" {
  set_time_limit(12m)
  (window, at) =
    each((phone, lee_beetle), (vec2(1280, 720), lee_beetle), (phone_on_its_side, western_beetle))
  var dice = Dice(u32(window.x.to_int_clamped()))
  tab = open_closed_in(at)
  resize(tab, window)

  // Zoomed right out, the card has to make way for this one.
  if at == western_beetle {
    wheel_right_out(tab)
    wait(3s)
  }

  sand = tab.bounding_box(css("canvas"))
  for is_aiming in [false, true] {
    if is_aiming { tab.tap("Send") }
    before = card_and_dial(tab)
    for tool in Tool.all {
      tab.tap(tool.label)
      for _ in 0..6 {
        (from, pointer) = (anywhere_in(card_box(tab), edit dice), either_pointer(edit dice))
        if is_on_send(tab, from) { continue }
        pointer.press(tab, from)
        for _ in 0..dice.below(2) + Int(is_aiming) {
          pointer.move(tab, from + vec2(0, 40))
          pointer.move(tab, anywhere_in(sand, edit dice))
        }

        pointer.lift(tab)
        expect card_and_dial(tab) == before
      }
    }
  }

  expect early_catch(tab) == untouched_early_catch()
}

test "a drag that begins on the sand goes on under the card" {
  set_time_limit(12m)
  (beside, under) = (vec2(272, 250), vec2(100, 250))
  tab = open_closed_in(lee_beetle)
  tab.tap("Wind")
  finger.drag(tab, [beside, under])
  expect tab.is_visible("Wind from E")

  // The shorter stroke ends just under the card's edge.
  catches = [beside - vec2(15, 0), under].map(end => {
    other = open_closed_in(lee_beetle)
    other.tap("Ridge")
    finger.drag(other, [beside, end])
    early_catch(other)
  })

  expect catches[0] != catches[1]
}

// ## A pinch

// Whether the gold ring of a beetle in the middle of the window is as large as at this zoom.
fn is_ringed_at_zoom(tab: BrowserTab, zoom: F32) -> Bool {
  look(tab, after: 4s)
  tab.set_gpu_drawing(false)
  radius = 1.2 * zoom * opening_view(phone).pixels_per_unit()
  is_like(pixel_color(tab, phone / 2 + vec2(0, radius)), color_in_key(tab, "Gold"))
}

test "a pinch whose last finger slides keeps the beetle, and a fresh drag still lets it go" {
  set_time_limit(12m)
  (tool, slide) = each(("Watch", F32(1)), ("Watch", 30), ("Ridge", 30))
  tab = open_closed_in(lee_beetle)
  before = card_and_dial(tab)
  tab.tap(tool)
  pinch(tab, 0.5, about: vec2(200, 420), slide: vec2(slide, 0))
  expect card_and_dial(tab) == before and is_ringed_at_zoom(tab, 1.75)

  tab.tap("Watch")
  finger.drag(tab, [vec2(250, 420), vec2(150, 420)])
  expect not tab.is_visible(css(".card")) and early_catch(tab) == untouched_early_catch()
}

// Puts a finger on the sand or the card's words, and returns where.
fn land(tab: BrowserTab, pointer: Pointer, edit dice: Dice) -> Vec2 {
  pixel = anywhere_in(BoundingBox { x: 40.0, y: 120.0, width: 310.0, height: 400.0 }, edit dice)
  if is_on_send(tab, pixel) { return land(tab, pointer, edit dice) }
  pointer.press(tab, pixel)
  pixel
}

// Up to three fingers land, slide and lift in any order, once two have been down together.
fn pinch_at_random(tab: BrowserTab, edit dice: Dice) {
  var down = Map<Pointer, Vec2>()
  for pointer in [finger, second_finger] { down[pointer] = land(tab, pointer, edit dice) }
  while not down.is_empty() {
    pointer = Pointer.finger(1 + dice.below(3))
    if down.get(pointer) is some(pixel) {
      pointer.move(tab, pixel + dice.heading() * dice.between(1, 39))
      if dice.chance(0.1) { return tab.cancel_touch() }
      pointer.lift(tab)
      _ = down.swap_remove(pointer)
    } else if dice.chance(0.2) {
      down[pointer] = land(tab, pointer, edit dice)
    }
  }
}

test "no pinch ends the watching or changes the desert, whichever tool is chosen" {
  set_time_limit(12m)
  is_aiming = each(false, true)
  var dice = Dice(u32(Int(is_aiming)))
  tab = open_closed_in(lee_beetle)
  if is_aiming { tab.tap("Send") }
  before = card_and_dial(tab)
  for tool in Tool.all {
    tab.tap(tool.label)
    for _ in 0..4 {
      pinch_at_random(tab, edit dice)
      expect card_and_dial(tab) == before
    }
  }

  expect early_catch(tab) == untouched_early_catch()
}

test "a pinch with a finger on Send changes nothing, whichever lands and lifts first" {
  set_time_limit(12m)
  tab = open_closed_in(lee_beetle)
  before = card_and_dial(tab)
  for tool in Tool.all {
    tab.tap(tool.label)
    for (is_send_first, slide) in [(true, 0), (true, 90), (false, 90)] {
      if is_send_first { tab.finger_down("Send", 30.0, 20.0, finger: 2) }
      finger.press(tab, vec2(200, 500))
      if not is_send_first { tab.finger_down("Send", 30.0, 20.0, finger: 2) }
      tab.finger_move("Send", 30.0, 90.0, finger: 2)
      if not is_send_first { second_finger.lift(tab) }
      finger.move(tab, vec2(200, 500 - F32(slide)))
      finger.lift(tab)
      if is_send_first { second_finger.lift(tab) }
      expect card_and_dial(tab) == before
    }
  }

  expect early_catch(tab) == untouched_early_catch()
}

test "a pinch's first finger may slip before the second lands, but a real pan isn't taken back" {
  set_time_limit(12m)
  tab = open_closed_in(lee_beetle)
  for (slip, is_kept) in [(20, true), (40, true), (100, false)] {
    finger.press(tab, vec2(50, 420))
    finger.move(tab, vec2(50 + F32(slip), 420))
    second_finger.press(tab, vec2(300, 420))
    second_finger.move(tab, vec2(280, 420))
    for pointer in [finger, second_finger] { pointer.lift(tab) }
    expect tab.is_visible(css(".card")) == is_kept
  }
}
