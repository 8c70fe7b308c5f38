// Opening the page in a tab that has a GPU, letting time pass there, and reading its words.
import shading { Vec2, vec2 }
import test_tabs { BoundingBox, BrowserTab, css, open_blank_tab, wait }
import ../desert/body
import ./twins { twin_after }
import ./views { desk }

// The software GPU is slow, so frames are few, and are only drawn by `look` in pixels.tests.
pub fn open(window: Vec2 = desk, is_paused: Bool = false) -> BrowserTab {
  tab = open_blank_tab()
  tab.add_gpu()
  resize(tab, window)
  tab.set_frame_rate(4)
  tab.set_gpu_drawing(false)
  tab.visit("/")
  if is_paused { tab.click("Pause") }
  wait(250ms)
  tab
}

pub fn resize(tab: BrowserTab, window: Vec2) {
  tab.resize(window.x.to_int_clamped(), window.y.to_int_clamped())
}

pub fn window_of(tab: BrowserTab) -> Vec2 {
  canvas = tab.bounding_box(css("canvas"))
  vec2(F32(canvas.width), F32(canvas.height))
}

pub fn is_in_window(tab: BrowserTab, box: BoundingBox) -> Bool {
  window = window_of(tab)
  0.0 <= box.x <= F64(window.x) - box.width and 0.0 <= box.y <= F64(window.y) - box.height
}

// ## Time

// Lets a paused page run at the ordinary pace, and pauses it again.
pub fn play(tab: BrowserTab, time: Duration) {
  tab.click("Pause")
  wait(time)
  tab.click("Pause")
}

// Hurries a paused page through this many of the world's seconds, and pauses it again.
pub fn hurry(tab: BrowserTab, seconds: Int) {
  tab.set_frame_rate(16)
  tab.click("Hurry")
  wait(250ms * seconds)
  tab.click("Pause")
}

// Opens the page, lets it run for a while, and pauses it.
pub fn pause_after(seconds: Int) -> BrowserTab {
  tab = open(is_paused: true)
  play(tab, 1s * seconds)
  tab
}

// ## The card

pub fn card_box(tab: BrowserTab) -> BoundingBox { tab.bounding_box(css(".card")) }

pub fn card_heading(tab: BrowserTab) -> Text { tab.texts(css(".card p"))[0] }

pub fn card_thought(tab: BrowserTab) -> Text { tab.texts(css(".card p"))[1] }

pub fn card_water(tab: BrowserTab) -> F64 {
  share = tab.attribute(css(".card label:first-of-type meter"), "value")?.to_float()
    else panic("the card has no water")
  share * body.most_water
}

// ## The catch
// Any change to the desert alters it, so it tells whether a gesture made one. The page has to be
// paused as it opened, with the journal closed.

// What the colony has caught once three seconds have been played.
pub fn early_catch(tab: BrowserTab) -> Text {
  play(tab, 3s)
  read_journal(tab, ".today dd")[0]
}

pub fn untouched_early_catch() -> Text { twin_after(3).ledger.today.caught.with_commas() }

// What the colony has caught once Day 1 has been hurried to its end.
pub fn first_days_catch(tab: BrowserTab) -> Text {
  hurry(tab, 113)
  read_journal(tab, ".entry dd")[1]
}

pub const untouched_first_days_catch = "14,213,603"

fn read_journal(tab: BrowserTab, selector: Str) -> List<Text> {
  tab.click("Journal")
  figures = tab.texts(css(selector))
  tab.click("Journal")
  figures
}
