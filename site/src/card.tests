// Watch's card and its rings, as the page shows them.
import shading { Vec2, vec2 }
import test_tabs { BrowserTab, css, wait }
import ./desert/beetle { Beetle }
import ./desert/fixtures { beetle_at, lee_beetle }
import ./desert/world { World }
import ./testing/inputs { closing_in, mouse, watch, watch_from_afar }
import ./testing/pixels { field_color, look }
import ./testing/rings { color_in_key, has_ring, is_in_sight, scan_for_ring }
import ./testing/tabs { card_box, card_heading, hurry, is_in_window, open, pause_after, resize }
import ./testing/twins { beetle_where, twin_after }
import ./testing/views { close_view, is_in_plain_view, phone, phone_on_its_side }

with test_tabs

const key: List<Text> = [
  "Gold: this beetle and its streak",
  "Green: where it's going",
  "Red: a stance it passed up",
]

test "the card says what the rings mean" {
  set_time_limit(12m)
  tab = open(is_paused: true)
  expect not tab.is_visible(css(".key"))
  watch(tab, beetle_where(twin_after(0), _ => true).body.at)
  expect tab.texts(css(".card .key li")) == key
}

fn is_a_few_units_from(beetle: Beetle, place: Vec2) -> Bool {
  3 < (place - beetle.body.at).length() < 6
}

test "a walker is ringed in the key's gold, and its goal in the key's green" {
  set_time_limit(12m)
  tab = pause_after(7)
  walker = beetle_where(
    twin_after(7),
    beetle => beetle.body.activity is :climbing(trip) and is_a_few_units_from(beetle, trip.goal),
  )
  :climbing(trip) = walker.body.activity else panic("it's walking")
  watch(tab, walker.body.at)
  look(tab, after: closing_in)
  expect tab.texts(css(".card .key li")) == key

  // The picture is a step behind the world.
  (view, at) = (close_view(walker.body.at), walker.body.at - walker.pose.stride)
  expect has_ring(tab, view, at, 1.2, color_in_key(tab, "Gold"))
  expect has_ring(tab, view, trip.goal, 0.5, color_in_key(tab, "Green"))
  expect not has_ring(tab, view, at + (at - trip.goal), 0.5, color_in_key(tab, "Green"))
}

test "a drinker is ringed in the key's gold, and each stance that it passed up in the key's red" {
  set_time_limit(12m)
  tab = pause_after(7)
  drinker = beetle_where(
    twin_after(7),
    beetle => beetle.body.activity is :drinking
      and beetle.offers.count(offer => is_a_few_units_from(beetle, offer.goal)) >= 2,
  )
  watch(tab, drinker.body.at)
  look(tab, after: closing_in)
  expect tab.texts(css(".card .key li")) == key

  (view, at) = (close_view(drinker.body.at), drinker.body.at)
  expect has_ring(tab, view, at, 1.2, color_in_key(tab, "Gold"))
  expect not has_ring(tab, view, at, 0.5, color_in_key(tab, "Green"))
  for offer in drinker.offers.filter(offer => is_a_few_units_from(drinker, offer.goal)) {
    expect has_ring(tab, view, offer.goal, 0.3, color_in_key(tab, "Red"))
    expect not has_ring(tab, view, offer.goal, 0.5, color_in_key(tab, "Green"))
  }
}

test "on a phone, the card fits and leaves its beetle in sight, from north to south" {
  set_time_limit(12m)
  (tab, twin) = (pause_after(7), twin_after(7))
  for north in [2, 5, 8, 12, 36, 70] {
    beetle = beetle_where(
      twin,
      other => other.body.activity is :drinking
        and other.body.at.x < 35
        and 0 <= other.body.at.y - F32(north) < 3,
    )
    resize(tab, phone)
    watch_from_afar(tab, beetle.body.at)
    wait(closing_in)
    for height in [664, 844] {
      tab.resize(390, height)
      expect is_in_sight(tab, scan_for_ring(tab, after: 2s))
      card = card_box(tab)
      expect is_in_window(tab, card)
      expect not tab.bounding_boxes(css("header, .dial, .toolbar, .hint"))
        .any(box => box.overlaps(card))
      expect tab.texts(css(".card .key li")) == key and not tab.overflows_horizontally(css(".card"))
    }
  }
}

test "on a phone that's on its side, the card leaves a beetle in the west in sight" {
  set_time_limit(12m)
  tab = open(is_paused: true)
  beetle = beetle_where(twin_after(0), other => other.body.at.x < 10)
  watch(tab, beetle.body.at)
  resize(tab, phone_on_its_side)
  expect is_in_sight(tab, scan_for_ring(tab, after: closing_in))
  card = card_box(tab)
  expect card.x + card.width <= 664.0
  expect not tab.bounding_boxes(css("header, .dial, .toolbar")).any(box => box.overlaps(card))
}

// Whether the panels and the lines of text are all in the window, and none is over another.
fn panels_fit(tab: BrowserTab) -> Bool {
  boxes = tab.bounding_boxes(css("header, .dial, .toolbar, .hint, .card, .last-day, .journal"))
  boxes.all(box => is_in_window(tab, box) and boxes.count(other => other.overlaps(box)) == 1)
}

test "on a phone, the journal fits, and neither it nor its line covers a watched beetle" {
  set_time_limit(20m)
  (tab, twin) = (open(is_paused: true), twin_after(140))
  hurry(tab, 140)
  tab.set_frame_rate(4)
  resize(tab, phone)
  expect tab.bounding_box(css(".last-day")).height < 25.0 and panels_fit(tab)

  // The toolbar is one row of buttons, with a margin on each side.
  toolbar = tab.bounding_box(css(".toolbar"))
  expect toolbar.width < 368.0 and toolbar.height < 60.1

  tab.click("Journal")
  expect panels_fit(tab) and not tab.overflows_horizontally(css(".journal"))
  last_row = tab.bounding_box(css(".entry > dl:last-child"))
  expect last_row.y + last_row.height < toolbar.y
  tab.click("Journal")

  for north in [2, 8, 12, 36, 62, 65, 67, 69, 71] {
    beetle =
      beetle_where(twin, other => other.body.at.x < 25 and 0 <= other.body.at.y - F32(north) <= 2)
    watch_from_afar(tab, beetle.body.at)
    wait(closing_in)
    expect tab.is_visible(css(".last-day")) and is_in_sight(tab, scan_for_ring(tab))
    expect panels_fit(tab)

    tab.click("Journal")
    expect tab.is_visible(css(".card")) and panels_fit(tab)
    expect is_in_sight(tab, scan_for_ring(tab))
    tab.click("Journal")
  }
}

// How much redder the page is downwind of a beetle than to the redder side of that, at each unit
// from 1.5 to 4.5.
fn streak_contrasts(tab: BrowserTab, beetle: Beetle, twin: World) -> List<Int> {
  (view, downwind) = (close_view(beetle.body.at, window: phone), twin.habitat.wind.downwind)
  List.filled_by(4, k => {
    reds = [0, -0.8, 0.8].map(aside => {
      at = beetle.body.at + vec2(F32(k) + 1.5, F32(aside)).rotate(downwind)
      field_color(tab, at, view).r
    })

    reds[0] - max(reds[1], reds[2])
  })
}

// Whether no other beetle would be taken for its streak, or would hide it.
fn has_open_lee(beetle: Beetle, twin: World) -> Bool {
  middle = beetle.body.at + twin.habitat.wind.downwind * 3.5
  is_in_plain_view(beetle.body.at)
    and twin.beetles.all(other => other.pose.depth == 1 or (other.body.at - middle).length() > 2.9)
}

test "on a phone, a watched drinker's streak is plain over the lee, and at noon there's none" {
  set_time_limit(12m)
  (seconds, clock) = each((20, "05:30 · First light"), (69, "12:05 · Dry heat"))
  (tab, twin) = (pause_after(seconds), twin_after(seconds))
  expect tab.is_visible(clock)
  beetle = beetle_where(
    twin,
    other => has_open_lee(other, twin) and (seconds == 69 or other.pose.dew > 0.8),
  )
  watch(tab, beetle.body.at)
  resize(tab, phone)
  look(tab, after: closing_in)
  expect tab.is_visible(css(".card"))
  contrasts = streak_contrasts(tab, beetle, twin)
  expect contrasts.all(contrast => if seconds == 20 { contrast > 60 } else { contrast < 15 })
}

// A stance that a beetle passed up, and that's on the middle of its streak.
fn stance_on_streak(beetle: Beetle, twin: World) -> Vec2? {
  downwind = twin.habitat.wind.downwind
  beetle.offers.map(offer => offer.goal).first_where(goal => {
    away = goal - beetle.body.at
    1.7 < away.dot(downwind) < 5 and away.cross(downwind).abs() < 0.25
  })
}

fn with_a_ring_on_its_streak(twin: World) -> Beetle {
  beetle_where(
    twin,
    beetle => beetle.body.activity is :drinking
      and beetle.pose.headstand > 0.99
      and is_in_plain_view(beetle.body.at)
      and stance_on_streak(beetle, twin) is not none,
  )
}

test "a red ring stands out on the streak, at first light and in the sun" {
  set_time_limit(12m)
  seconds = each(20, 35)
  (tab, twin) = (pause_after(seconds), twin_after(seconds))
  beetle = with_a_ring_on_its_streak(twin)
  stance = stance_on_streak(beetle, twin) else panic("it has one")
  watch(tab, beetle.body.at)
  look(tab, after: closing_in)
  (view, red) = (close_view(beetle.body.at), color_in_key(tab, "Red"))
  expect has_ring(tab, view, stance, 0.3, red)
  band = field_color(tab, stance + twin.habitat.wind.downwind * 0.6, view)
  expect band.g - red.g > 30
  expect field_color(tab, stance + vec2(0.365, 0), view).r < band.r - 40
}

// The greens along the streak of the beetle in the lee, where there are ripples and tracks.
fn greens_downwind(tab: BrowserTab, beetle: Beetle) -> List<F64> {
  look(tab, after: closing_in)
  List.filled_by(40, k => {
    at = beetle.body.at + vec2(2 + F32(k) / 10, 0).rotate(shading.direction(0.2))
    F64(field_color(tab, at, close_view(beetle.body.at)).g)
  })
}

fn roughness(greens: [F64]) -> F64 {
  List.filled_by(greens.size - 1, k => (greens[k + 1] - greens[k]).abs()).sum()
}

test "the sand's pattern is as clear through the streak as it is without it" {
  set_time_limit(12m)
  tab = open(is_paused: true)
  beetle = beetle_at(twin_after(0), lee_beetle)
  watch(tab, beetle.body.at)
  marked = greens_downwind(tab, beetle)

  // A drag ends the watching, and this one leaves the view where it was.
  mouse.drag(tab, [vec2(600, 200), vec2(640, 200), vec2(600, 200)])
  bare = greens_downwind(tab, beetle)
  expect every k in 0..40 { marked[k] > bare[k] + 15.0 }
  expect roughness(marked) > roughness(bare) * 0.9
}

test "a beetle that has only just arrived has no streak beyond the fog that it has drunk" {
  set_time_limit(12m)
  (tab, twin) = (open(is_paused: true), twin_after(0))
  beetle = beetle_where(
    twin,
    other => other.body.activity is :drinking
      and other.pose.headstand < 0.5
      and other.pose.flow > 0
      and has_open_lee(other, twin),
  )
  watch(tab, beetle.body.at)
  resize(tab, phone)
  look(tab, after: closing_in)
  expect card_heading(tab).starts_with("Drinking ")
  expect streak_contrasts(tab, beetle, twin).all(contrast => contrast < 15)
}

test "the card begins with what its beetle is doing" {
  set_time_limit(12m)
  tab = pause_after(40)
  var twin = twin_after(40)

  // No frame passes between the taps, so the view stays as it opened.
  watch(tab, beetle_where(twin, beetle => beetle.body.activity is :drinking).body.at)
  expect card_heading(tab).starts_with("Drinking ")
  watch(tab, beetle_where(twin, beetle => beetle.body.activity is :foraging).body.at)
  expect card_heading(tab) == "Looking for a seed"
  feeder = beetle_where(twin, beetle => beetle.body.activity is :feeding)
  watch(tab, feeder.body.at)
  expect card_heading(tab) == "Eating a seed"

  tab.click("Pause")
  while twin.beetles.any(beetle => beetle.id == feeder.id and beetle.pose.depth < 1) {
    twin.run_for(1)
    wait(1s)
  }

  expect card_heading(tab) == "Resting under the sand"
}
