// Watch's card and its rings, as the page shows them.
import shading { Camera2d, Vec2, vec2 }
import test_tabs { BoundingBox, BrowserTab, TestColor, css, wait }
import ./camera
import ./desert/beetle { Beetle }
import ./desert/field
import ./desert/world { World }
import ./viewer { drag, look, on_screen, open, pause_after, twin_after }

with test_tabs

const key: List<Text> = [
  "Gold: this beetle",
  "Green: where it's going",
  "Red: a stance it passed up",
]

// Of the beetles above ground that pass a test, the one that's nearest to the middle.
fn find(twin: World, is_wanted: fn(Beetle) -> Bool) -> Beetle {
  twin.beetles
      .filter(beetle => beetle.pose.depth < 1 and is_wanted(beetle))
      .min_by(beetle => (beetle.body.at - field.center).length())
    else panic("there's no such beetle")
}

// The whole field has to be in view.
fn watch(tab: BrowserTab, beetle: Beetle) {
  tab.click("Watch")
  drag(tab, beetle.body.at, beetle.body.at)
}

test "the card says what the rings mean" {
  set_time_limit(12m)
  tab = open(is_paused: true)
  expect not tab.is_visible(css(".key"))
  watch(tab, find(twin_after(0), _ => true))
  expect tab.texts(css(".card .key li")) == key
}

// The view once the camera has closed in on a beetle. It stops at the edge of the field.
fn close_on(beetle: Beetle, window: Vec2 = viewer.window) -> Camera2d {
  size = camera.opening_view(window).size / 3.5
  top_left = (beetle.body.at - size / 2).min(field.size - 0.75 - size).max(vec2(0.75, 0.75))
  Camera2d { top_left, size }
}

// The color of the ring that the key shows beside a word.
fn color_in_key(tab: BrowserTab, word: Str) -> TestColor {
  row = tab.texts(css(".key li")).find_where(line => line.starts_with(word))
    else panic("the key has no {word}")
  hex = tab.attribute(css(".key li:nth-child({row + 1}) circle"), "stroke")
    else panic("it has no color")
  number = hex[1..].parse_digits(16) else panic("its color isn't in hex")
  TestColor { r: number >> 16, g: (number >> 8) & 255, b: number & 255 }
}

// Whether the sand has a ring of this color around a place, both east and south of it.
fn has_ring(tab: BrowserTab, view: Camera2d, center: Vec2, radius: F32, color: TestColor) -> Bool {
  [vec2(1, 0), vec2(0, 1)].all(outward => {
    pixel = on_screen(center + outward * radius, view)
    shown = tab.color_at(css("canvas"), F64(pixel.x), F64(pixel.y))
    [shown.r - color.r, shown.g - color.g, shown.b - color.b].all(gap => gap.abs() <= 20)
  })
}

fn is_a_few_units_from(beetle: Beetle, place: Vec2) -> Bool {
  3 < (place - beetle.body.at).length() < 6
}

test "a walker is ringed in the key's gold, and its goal in the key's green" {
  set_time_limit(12m)
  tab = pause_after(7)
  walker = find(
    twin_after(7),
    beetle => beetle.body.activity is :climbing(trip) and is_a_few_units_from(beetle, trip.goal),
  )
  :climbing(trip) = walker.body.activity else panic("it's walking")
  watch(tab, walker)
  look(tab, after: 4s)
  expect tab.texts(css(".card .key li")) == key

  // The picture is a step behind the world.
  (view, at) = (close_on(walker), walker.body.at - walker.pose.stride)
  expect has_ring(tab, view, at, 1.2, color_in_key(tab, "Gold"))
  expect has_ring(tab, view, trip.goal, 0.5, color_in_key(tab, "Green"))
  expect not has_ring(tab, view, at + (at - trip.goal), 0.5, color_in_key(tab, "Green"))
}

test "a drinker is ringed in the key's gold, and each stance that it passed up in the key's red" {
  set_time_limit(12m)
  tab = pause_after(7)
  drinker = find(
    twin_after(7),
    beetle => beetle.body.activity is :drinking
      and beetle.offers.count(offer => is_a_few_units_from(beetle, offer.goal)) >= 2,
  )
  watch(tab, drinker)
  look(tab, after: 4s)
  expect tab.texts(css(".card .key li")) == key

  (view, at) = (close_on(drinker), drinker.body.at)
  expect has_ring(tab, view, at, 1.2, color_in_key(tab, "Gold"))
  expect not has_ring(tab, view, at, 0.5, color_in_key(tab, "Green"))
  for offer in drinker.offers.filter(offer => is_a_few_units_from(drinker, offer.goal)) {
    expect has_ring(tab, view, offer.goal, 0.3, color_in_key(tab, "Red"))
    expect not has_ring(tab, view, offer.goal, 0.5, color_in_key(tab, "Green"))
  }
}

test "on a phone, the card fits and leaves its beetle in sight, from north to south" {
  set_time_limit(12m)
  (tab, twin) = (pause_after(7), twin_after(7))
  for north in [2, 5, 8, 12, 36, 70] {
    beetle = find(
      twin,
      other => other.body.activity is :drinking
        and other.body.at.x < 35
        and 0 <= other.body.at.y - F32(north) < 3,
    )
    tab.resize(960, 600)
    tab.press_in(css("canvas"), "0")
    watch(tab, beetle)
    for height in [664, 844] {
      tab.resize(390, height)
      wait(2s)
      phone = vec2(390, F32(height))
      view = close_on(beetle, phone)
      (corner, size) =
        ((beetle.body.at - 1 - view.top_left) / view.size * phone, phone / view.size * 2)
      around = BoundingBox {
        x: F64(corner.x),
        y: F64(corner.y),
        width: F64(size.x),
        height: F64(size.y),
      }

      card = tab.bounding_box(css(".card"))
      expect not card.overlaps(around)
      expect 0.0 <= card.x and card.x + card.width <= 390.0 and card.y + card.height <= F64(height)
      expect not tab.bounding_boxes(css("header, .dial, .toolbar, .hint"))
        .any(box => box.overlaps(card))
      expect tab.texts(css(".card .key li")) == key and not tab.overflows_horizontally(css(".card"))
    }
  }
}

fn heading(tab: BrowserTab) -> Text { tab.texts(css(".card p"))[0] }

test "the card begins with what its beetle is doing" {
  set_time_limit(12m)
  tab = pause_after(40)
  var twin = twin_after(40)

  // No frame passes between the taps, so the whole field stays in view.
  watch(tab, find(twin, beetle => beetle.body.activity is :drinking))
  expect heading(tab).starts_with("Drinking ")
  watch(tab, find(twin, beetle => beetle.body.activity is :foraging))
  expect heading(tab) == "Looking for a seed"
  feeder = find(twin, beetle => beetle.body.activity is :feeding)
  watch(tab, feeder)
  expect heading(tab) == "Eating a seed"

  tab.click("Pause")
  while twin.beetles.any(beetle => beetle.id == feeder.id and beetle.pose.depth < 1) {
    twin.run_for(1)
    wait(1s)
  }

  expect heading(tab) == "Resting under the sand"
}
