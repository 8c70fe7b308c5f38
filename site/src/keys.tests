// Using the page with no pointer. The world is paused, as in hand.tests.
import shading { vec2 }
import test_tabs { BrowserTab, css }
import ./hand { Tool }
import ./viewer { brightness, look, open, tab_to }

with test_tabs

fn press(tab: BrowserTab, key: Str, times: Int = 1) {
  for _ in 0..times { tab.press(key) }
}

test "the keyboard turns the dial" {
  set_time_limit(12m)
  tab = open(is_paused: true)
  tab_to(tab, css(".dial svg"))
  press(tab, "right", times: 6)
  expect tab.is_visible("Wind from N")
  press(tab, "left", times: 9)
  expect tab.is_visible("Wind from SW")
}

test "the keyboard raises a ridge" {
  set_time_limit(12m)
  tab = open(is_paused: true)
  lee = [vec2(55.5, 31), vec2(55.5, 34), vec2(55.5, 37)]
  look(tab)
  before = brightness(tab, lee)
  tab.set_gpu_drawing(false)

  // The cursor begins in the middle, at (60, 37.5), and each press moves it by 2.45.
  tab_to(tab, css("canvas"))
  press(tab, "left", times: 3)
  press(tab, "shift+up", times: 4)
  look(tab, after: 1s)
  expect brightness(tab, lee) < before - 15
}

// The page's words, and the green of some pixels around where the tool was used.
data Outcome { words: List<Text>, greens: List<Int> }

// Zooms in a little, so that there's room to pan, and then does `work` with a tool.
fn outcome(tool: Tool, work: fn(BrowserTab)) -> Outcome {
  tab = open(is_paused: true)
  tab.click(tool.label)
  tab.scroll_by(css("canvas"), 0.0, -200.0)
  work(tab)
  look(tab, after: 1s)
  greens = List.filled_by(8, k => tab.color_at(css("canvas"), 300.0 + F64(k) * 30.0, 320.0).g)
  words = tab.texts(css(".card p, .dial p"))
  tab.close()
  Outcome { words, greens }
}

fn Outcome.is_like(self, other: Outcome) -> Bool {
  @words == other.words and (every k in 0..8 { (@greens[k] - other.greens[k]).abs() < 6 })
}

test "with every tool, the keys do what a drag and a tap would" {
  set_time_limit(12m)
  tool = Tool.all[each(0..Tool.all.size)]
  by_keys = outcome(tool, tab => {
    tab_to(tab, css("canvas"))
    press(tab, "shift+left", times: 5)
    press(tab, "up", times: 2)
    press(tab, "enter")
  })

  by_pointer = outcome(tool, tab => {
    tab.point_at(css("canvas"), 480.0, 300.0)
    tab.pointer_down()
    for k in 1..=5 { tab.point_at(css("canvas"), 480.0 - F64(k) * 20.0, 300.0) }
    tab.pointer_up()
    tab.point_at(css("canvas"), 380.0, 260.0)
    tab.pointer_down()
    tab.pointer_up()
  })

  expect by_keys.is_like(by_pointer) and not by_keys.is_like(outcome(tool, _ => {}))
}

test "the cursor and its help show only while the keyboard has the sand" {
  set_time_limit(12m)
  tab = open(is_paused: true)
  tab.click(css("canvas"))
  expect not tab.is_visible(css(".cursor")) and not tab.is_visible(css(".keys"))
  tab.press("tab")
  tab.press("shift+tab")
  expect tab.is_visible(css(".cursor")) and tab.is_visible(css(".keys"))

  // It stops at the window's edge.
  press(tab, "left", times: 30)
  press(tab, "right", times: 2)
  box = tab.bounding_box(css(".cursor"))
  expect (box.x + box.width / 2.0).is_near(40.0, 0.5)
}
