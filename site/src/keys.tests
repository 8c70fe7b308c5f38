// Using the page with no pointer. The world is paused, as in hand.tests.
import shading { vec2 }
import test_tabs { BrowserTab, css }
import ./viewer { brightness, look, open }

with test_tabs

fn press(tab: BrowserTab, key: Str, times: Int = 1) {
  for _ in 0..times { tab.press(key) }
}

// Presses Tab until the target has the focus.
fn tab_to(tab: BrowserTab, target: Str) {
  for _ in 0..20 {
    if not tab.is_focused(target) { tab.press("tab") }
  }

  expect tab.is_focused(target)
}

test "the keyboard turns the dial" {
  set_time_limit(12m)
  tab = open(is_paused: true)
  tab_to(tab, css(".dial svg"))
  press(tab, "right", times: 6)
  expect tab.is_visible("Wind from N")
  press(tab, "left", times: 9)
  expect tab.is_visible("Wind from SW")
}

test "the keyboard raises a ridge" {
  set_time_limit(12m)
  tab = open(is_paused: true)
  lee = [vec2(55.5, 31), vec2(55.5, 34), vec2(55.5, 37)]
  look(tab)
  before = brightness(tab, lee)
  tab.set_gpu_drawing(false)

  // The cursor begins in the middle, at (60, 37.5), and each press moves it by 2.45.
  tab_to(tab, css("canvas"))
  press(tab, "left", times: 3)
  press(tab, "shift+up", times: 4)
  look(tab, after: 1s)
  expect brightness(tab, lee) < before - 15
}
