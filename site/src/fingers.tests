// What fingers do on a phone while a beetle is watched.
import shading { Vec2, vec2 }
import test_tabs { BrowserTab, css, wait }
import ./desert/dice { Dice }
import ./desert/wind
import ./hand { Tool }
import ./viewer { finger_down, finger_move, hurry, open, watch_on_phone }

with test_tabs

const walker = vec2(96.3, 18.1)
const drinker = vec2(79.4, 38.4)

fn watch(at: Vec2) -> BrowserTab {
  tab = open(is_paused: true)
  watch_on_phone(tab, at)
  tab
}

// ## The wind

fn dial_angle(tab: BrowserTab) -> F32 {
  degrees = tab.attribute(css(".dial svg"), "aria-valuenow")?.to_int() else panic("it has no angle")
  F32(degrees).to_radians()
}

fn degrees_off(tab: BrowserTab, heading: Vec2) -> F32 {
  wind.turn_between(dial_angle(tab), heading.y.atan2(heading.x)).abs().to_degrees()
}

test "a drag with Wind turns the wind its own way while the camera follows a walker" {
  set_time_limit(12m)
  (pace, from, to, words) = each(
    ("Hurry", vec2(250, 400), vec2(150, 400), "Wind from E"),
    ("Hurry", vec2(250, 380), vec2(180, 450), "Wind from NE"),
    ("Pause", vec2(250, 450), vec2(180, 380), "Wind from SE"),
  )
  tab = watch(walker)
  tab.set_frame_rate(10)
  tab.tap("Wind")
  tab.tap(pace)
  wait(500ms)
  finger_down(tab, from)
  for fifth in 1..=5 {
    wait(100ms)
    finger_move(tab, from.mix(to, F32(fifth) / 5))
  }

  tab.finger_up()
  expect tab.texts(css(".dial p")) == [words] and degrees_off(tab, to - from) < 3
}

type CameraMove = following | hurrying | zooming | pulling_back

test "whatever the camera is doing, the wind blows the way that a finger or a mouse has gone" {
  set_time_limit(12m)
  camera_move = each(CameraMove.following, :hurrying, :zooming, :pulling_back)
  var dice = Dice(u32(Int(camera_move)))
  tab = watch(walker)
  tab.set_frame_rate(10)
  if camera_move == :pulling_back {
    finger_down(tab, vec2(20, 300))
    tab.finger_up()
    expect not tab.is_visible(css(".card"))
  }

  tab.tap("Wind")
  tab.tap(if camera_move == :hurrying { "Hurry" } else { "Pause" })
  for _ in 0..8 {
    (from, is_touch) = (vec2(195, 420) + dice.heading() * 60, dice.chance(0.5))
    move_to(tab, from, is_touch, is_down: false)
    for _ in 0..2 {
      wait(100ms)
      if camera_move == :zooming { tab.scroll_by(css("canvas"), 0.0, F64(dice.below(100) - 50)) }
      heading = dice.heading()
      move_to(tab, from + heading * 110, is_touch)
      expect degrees_off(tab, heading) < 1.1
    }

    if is_touch { tab.finger_up() } else { tab.pointer_up() }
  }
}

// Drags a finger or the mouse to a pixel, or presses there if it isn't down yet.
fn move_to(tab: BrowserTab, pixel: Vec2, is_touch: Bool, is_down: Bool = true) {
  if is_touch {
    return if is_down { finger_move(tab, pixel) } else { finger_down(tab, pixel) }
  }

  tab.point_at(css("canvas"), F64(pixel.x), F64(pixel.y))
  if not is_down { tab.pointer_down() }
}

// ## The card

// This is on the card's words.
fn just_above_send(tab: BrowserTab) -> Vec2 {
  send = tab.bounding_box("Send")
  vec2(F32(send.x + send.width / 2.0), F32(send.y) - 20)
}

fn touch(tab: BrowserTab, from: Vec2, to: Vec2? = none) {
  finger_down(tab, from)
  if to is some(end) { finger_move(tab, end) }
  tab.finger_up()
}

// The card's words tell which beetle is watched.
fn card_and_dial(tab: BrowserTab) -> (List<Text>, F32) {
  (tab.texts(css(".card p")), dial_angle(tab))
}

test "a tap or a drag that just misses Send does nothing, with any tool" {
  set_time_limit(12m)
  tab = watch(drinker)
  before = card_and_dial(tab)
  for tool in Tool.all {
    tab.tap(tool.label)
    touch(tab, just_above_send(tab))
    touch(tab, just_above_send(tab), to: vec2(300, 450))
  }

  shown = card_and_dial(tab)
  hurry(tab, 113)
  tab.tap("Journal")
  expect tab.texts(css(".entry dd"))[1] == "14,213,603" and shown == before
}

test "while Send's spot is being picked, a tap goes through the card" {
  set_time_limit(12m)
  tab = watch(drinker)
  tab.tap("Send")
  touch(tab, just_above_send(tab))
  expect tab.is_visible("It will weigh your spot when time moves on.")
}
