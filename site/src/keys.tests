// Using the page with no pointer. The world is paused, as in hand.tests.
import shading { vec2 }
import test_tabs { BrowserTab, css, wait }
import ./desert/fixtures { lee_beetle }
import ./testing/inputs { closing_in, mouse, press_key, tab_to, watch }
import ./testing/pixels { brightness, look, pixel_color }
import ./testing/tabs { card_box, first_days_catch, open, untouched_first_days_catch }
import ./testing/views { large_desk, opening_view }
import ./tools { Tool }

with test_tabs

test "the keyboard turns the dial" {
  set_time_limit(12m)
  tab = open(is_paused: true)
  tab_to(tab, css(".dial svg"))
  press_key(tab, "right", 6)
  expect tab.is_visible("Wind from N")
  press_key(tab, "left", 9)
  expect tab.is_visible("Wind from SW")
}

test "the keyboard raises a ridge" {
  set_time_limit(12m)
  tab = open(is_paused: true)
  lee = [vec2(55.5, 31), vec2(55.5, 34), vec2(55.5, 37)]
  look(tab)
  before = brightness(tab, lee)
  tab.set_gpu_drawing(false)

  // The cursor begins in the middle, at (60, 37.5), and each press moves it by 2.45.
  tab_to(tab, css("canvas"))
  press_key(tab, "left", 3)
  press_key(tab, "shift+up", 4)
  look(tab, after: 1s)
  expect brightness(tab, lee) < before - 15
}

test "the cursor raises the sand under the card" {
  set_time_limit(12m)
  tab = open(window: large_desk, is_paused: true)
  watch(tab, lee_beetle, opening_view(large_desk))
  wait(closing_in)
  tab.click("Ridge")
  tab_to(tab, css("canvas"))
  press_key(tab, "left", 26)
  press_key(tab, "up", 10)
  mark = tab.bounding_box(css(".cursor"))
  expect (mark.x + mark.width / 2.0).is_near(120.0, 0.5)
  expect (mark.y + mark.height / 2.0).is_near(200.0, 0.5) and card_box(tab).overlaps(mark)
  tab.press("enter")
  expect first_days_catch(tab) != untouched_first_days_catch
}

// The page's words, and the green of some pixels around where the tool was used.
data Outcome { words: List<Text>, greens: List<Int> }

// Zooms in a little, so that there's room to pan, and then does `work` with a tool.
fn outcome(tool: Tool, work: fn(BrowserTab)) -> Outcome {
  tab = open(is_paused: true)
  tab.click(tool.label)
  tab.scroll_by(css("canvas"), 0.0, -200.0)
  work(tab)
  look(tab, after: 1s)
  greens = List.filled_by(8, k => pixel_color(tab, vec2(300 + F32(k) * 30, 320)).g)
  words = tab.texts(css(".card p, .dial p"))
  tab.close()
  Outcome { words, greens }
}

fn Outcome.is_like(self, other: Outcome) -> Bool {
  @words == other.words and (every k in 0..8 { (@greens[k] - other.greens[k]).abs() < 6 })
}

test "with every tool, the keys do what a drag and a tap would" {
  set_time_limit(12m)
  tool = Tool.all[each(0..Tool.all.size)]
  by_keys = outcome(tool, tab => {
    tab_to(tab, css("canvas"))
    press_key(tab, "shift+left", 5)
    press_key(tab, "up", 2)
    tab.press("enter")
  })

  by_pointer = outcome(tool, tab => {
    mouse.drag(tab, List.filled_by(6, k => vec2(480 - F32(k) * 20, 300)))
    mouse.tap(tab, vec2(380, 260))
  })

  expect by_keys.is_like(by_pointer) and not by_keys.is_like(outcome(tool, _ => {}))
}

test "the cursor and its help show only while the keyboard has the sand" {
  set_time_limit(12m)
  tab = open(is_paused: true)
  tab.click(css("canvas"))
  expect not tab.is_visible(css(".cursor")) and not tab.is_visible(css(".keys"))
  tab.press("tab")
  tab.press("shift+tab")
  expect tab.is_visible(css(".cursor")) and tab.is_visible(css(".keys"))

  // It stops at the window's edge.
  press_key(tab, "left", 30)
  press_key(tab, "right", 2)
  box = tab.bounding_box(css(".cursor"))
  expect (box.x + box.width / 2.0).is_near(40.0, 0.5)
}
