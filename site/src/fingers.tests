// What fingers do on a phone while a beetle is watched.
import shading { Vec2, vec2 }
import test_tabs { BrowserTab, css, wait }
import ./desert/wind
import ./viewer { finger_down, finger_move, open, watch_on_phone }

with test_tabs

const walker = vec2(96.3, 18.1)

fn watch(at: Vec2) -> BrowserTab {
  tab = open(is_paused: true)
  watch_on_phone(tab, at)
  tab
}

// ## The wind

fn dial_angle(tab: BrowserTab) -> F32 {
  degrees = tab.attribute(css(".dial svg"), "aria-valuenow")?.to_int() else panic("it has no angle")
  F32(degrees).to_radians()
}

fn degrees_off(tab: BrowserTab, heading: Vec2) -> F32 {
  wind.turn_between(dial_angle(tab), heading.y.atan2(heading.x)).abs().to_degrees()
}

test "a drag with Wind turns the wind its own way while the camera follows a walker" {
  set_time_limit(12m)
  (pace, from, to, words) = each(
    ("Hurry", vec2(250, 400), vec2(150, 400), "Wind from E"),
    ("Hurry", vec2(250, 380), vec2(180, 450), "Wind from NE"),
    ("Pause", vec2(250, 450), vec2(180, 380), "Wind from SE"),
  )
  tab = watch(walker)
  tab.set_frame_rate(20)
  tab.tap("Wind")
  tab.tap(pace)
  wait(500ms)
  finger_down(tab, from)
  for fifth in 1..=5 {
    wait(100ms)
    finger_move(tab, from.mix(to, F32(fifth) / 5))
  }

  tab.finger_up()
  expect tab.texts(css(".dial p")) == [words] and degrees_off(tab, to - from) < 3
}
