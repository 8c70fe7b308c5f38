// Watch's card and its rings, as the page shows them.
import test_tabs { BrowserTab, css }
import ./desert/beetle { Beetle }
import ./desert/field
import ./desert/world { World }
import ./viewer { drag, open, twin_after }

with test_tabs

const key: List<Text> = [
  "Gold: this beetle",
  "Green: where it's going",
  "Red: a stance it passed up",
]

// Of the beetles above ground that pass a test, the one that's nearest to the middle.
fn find(twin: World, is_wanted: fn(Beetle) -> Bool) -> Beetle {
  twin.beetles
      .filter(beetle => beetle.pose.depth < 1 and is_wanted(beetle))
      .min_by(beetle => (beetle.body.at - field.center).length())
    else panic("there's no such beetle")
}

// The whole field has to be in view.
fn watch(tab: BrowserTab, beetle: Beetle) {
  tab.click("Watch")
  drag(tab, beetle.body.at, beetle.body.at)
}

test "the card says what the rings mean" {
  set_time_limit(12m)
  tab = open(is_paused: true)
  expect not tab.is_visible(css(".key"))
  watch(tab, find(twin_after(0), _ => true))
  expect tab.texts(css(".card .key li")) == key
}
