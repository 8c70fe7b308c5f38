// The journal, as the page shows it.
import math
import shading { vec2 }
import test_tabs { BrowserTab, css, wait }
import ./testing/inputs { drag_field, mouse, press_key, tab_to, watch }
import ./testing/tabs { hurry, open, pause_after, play, resize, untouched_first_days_catch }
import ./testing/twins { twin_after }
import ./testing/views { is_in_plain_view, large_desk, phone }

with test_tabs

fn figures(tab: BrowserTab, part: Str) -> List<Text> {
  (labels, counts) = (tab.texts(css("{part} dt")), tab.texts(css("{part} dd")))
  List.filled_by(labels.size, k => "{labels[k]}: {counts[k]}")
}

const no_entry = "No day has finished yet. The first entry comes at midnight."

const first_day: List<Text> = [
  "Held at the start: 3,600,000",
  "Caught: 14,213,603",
  "Walking to stances: 1,203,843",
  "Walking to seeds: 2,919,287",
  "Taken by the night: 5,140,436",
  "Held at the end: 8,550,037",
  "At the start: 400",
  "Born: 86",
  "Died: 34",
  "At the end: 452",
  "Too hungry for young: 13",
  "Left alone, caught: 14,213,603",
  "Left alone, at the end: 452",
]

test "the journal opens and closes, and follows today's catch and walking" {
  set_time_limit(12m)
  tab = open(is_paused: true)
  expect not tab.is_visible(css(".journal")) and not tab.is_visible(css(".last-day"))
  tab.click("Journal")
  tab.click("Pause")
  wait(30s)
  today = twin_after(30).ledger.today
  expect tab.is_visible("Day 1 so far, in drops") and tab.is_visible(no_entry)
  expect today.to_seeds > 0
    and figures(tab, ".today") == [
      "Caught: {today.caught.with_commas()}",
      "Walking to stances: {today.to_stances.with_commas()}",
      "Walking to seeds: {today.to_seeds.with_commas()}",
    ]
  tab.click("Journal")
  expect not tab.is_visible(css(".journal"))
}

test "an untouched first day has its entry, after pausing, hurrying and watching" {
  set_time_limit(12m)
  tab = pause_after(7)
  drinker = twin_after(7).beetles
      .first_where(beetle => beetle.body.activity is :drinking and is_in_plain_view(beetle.body.at))
    else panic("none drinks")
  watch(tab, drinker.body.at)
  hurry(tab, 106)
  expect tab.texts(css(".last-day")) == ["Day 1: about the same as left alone · 86 born, 34 died"]

  tab.click("Journal")
  expect figures(tab, ".entry") == first_day and not tab.is_visible(css(".last-day"))
  expect tab.is_visible("Caught about the same as left alone")

  // The journal turns to each new day, unless an earlier one has been chosen.
  hurry(tab, 130)
  expect tab.value("Day to read") == "2" and tab.is_visible("Day 3 so far, in drops")
  expect figures(tab, ".entry")[0] == "Held at the start: 8,550,037"
  expect figures(tab, ".entry")[6] == "At the start: 452"
  tab.type("Day to read", "Day 1")
  hurry(tab, 130)
  expect figures(tab, ".entry") == first_day
}

test "the journal stays on a chosen day until it's closed" {
  set_time_limit(12m)
  tab = open(window: large_desk, is_paused: true)
  hurry(tab, 243)
  tab.click("Journal")
  tab.type("Day to read", "Day 1")
  hurry(tab, 130)
  expect tab.is_visible("Day 4 so far, in drops") and tab.value("Day to read") == "1"
  expect figures(tab, ".entry") == first_day

  for _ in 0..2 { tab.click("Journal") }
  expect tab.value("Day to read") == "3" and figures(tab, ".entry")[1] == "Caught: 12,439,555"
}

test "with the journal open, the dial turns the wind north, and the verdict is against it" {
  set_time_limit(12m)
  tab = open(is_paused: true)
  tab.click("Journal")
  tab.point_at(css(".dial svg"), 0.0, 35.0)
  tab.pointer_down()
  tab.pointer_up()
  hurry(tab, 113)

  var twin = twin_after(0)
  twin.turn_wind(math.pi / 2)
  twin.run_for(113)
  mine = twin.ledger.days[0]
  percent = ((1.0 - F64(mine.caught) / 14_213_603.0) * 100.0).round().to_int_clamped()
  shown = figures(tab, ".entry")
  expect shown[1] == "Caught: {mine.caught.with_commas()}" and shown[11..] == first_day[11..]
  expect shown[9] == "At the end: {twin.beetles.size}"
  expect 40 <= percent <= 55 and tab.is_visible("Caught {percent}% less than left alone")
  tab.click("Journal")
  expect tab.is_visible(
    "Day 1: {percent}% less than left alone · {mine.born} born, {mine.died} died"
  )
}

test "README.md's example gives its verdict, for a quick viewer and a slow one" {
  set_time_limit(12m)
  (delay, percent) = each((0s, 44), (5s, 40))
  tab = open(is_paused: true)
  play(tab, delay)
  expect tab.is_visible("Wind from W")
  tab.click("Wind")
  mouse.drag(tab, [vec2(480, 200), vec2(480, 400)])
  expect tab.is_visible("Wind from N")
  hurry(tab, 113)
  tab.click("Journal")
  expect tab.is_visible("Caught {percent}% less than left alone")
  expect figures(tab, ".entry")[11] == "Left alone, caught: 14,213,603"
}

// Day 1's entry, when a ridge is drawn as the page opens, and `then` has its way for a while.
fn entry_after_ridge(then: fn(BrowserTab)) -> List<Text> {
  tab = open(is_paused: true)
  drag_field(tab, vec2(65, 14), vec2(64, 56))
  then(tab)
  hurry(tab, 113)
  tab.click("Journal")
  shown = figures(tab, ".entry")
  tab.close()
  shown
}

test "a stroke has the same effect on a slow machine, paused, or hurried as the sand pours" {
  set_time_limit(12m)
  paused_and_slow = entry_after_ridge(_ => wait(1s))
  paused_and_quick = entry_after_ridge(tab => {
    tab.set_frame_rate(60)
    wait(1s)
  })

  hurried = entry_after_ridge(_ => {})
  expect paused_and_slow == paused_and_quick and paused_and_slow == hurried
  expect hurried[1] != first_day[1] and hurried[11..] == first_day[11..]
}

// What a line of a chart says of each day, as a share of the chart's scale.
fn shares(tab: BrowserTab, chart: Int, line: Str) -> List<F64> {
  points = tab.attribute(css(".chart:nth-child({chart}) .{line} polyline"), "points")
    else panic("there's no such line")
  points.words()
    .list()
    .map(point => (47.0 - (point.cut(',').1?.to_float() else panic("no y"))) / 41.0)
}

fn is_plot_of(shown: [F64], counts: [Int], low: Int, high: Int) -> Bool {
  shown.size == counts.size
    and (every k in 0..counts.size {
      shown[k].is_near(F64(counts[k] - low) / F64(high - low), 0.002)
    })
}

test "the charts draw my catch and colony in solid lines, and left alone's in dashed ones" {
  set_time_limit(12m)
  tab = open(is_paused: true)
  for _ in 0..6 { tab.press_in(css(".dial svg"), "right") }
  hurry(tab, 243)
  tab.click("Journal")

  var twin = twin_after(0)
  for _ in 0..6 {
    twin.turn_wind(twin.habitat.wind.wanted_angle + F32(15).to_radians())
  }

  twin.run_for(243)
  (mine, alone) = (twin.ledger.days, twin_after(243).ledger.days)
  expect tab.texts(css(".chart h3")) == ["Catch", "Colony"]
  expect tab.texts(css(".chart text"))
    == ["15M", "6M", "Day 1", "Day 2", "530", "300", "Day 1", "Day 2"]
  expect is_plot_of(shares(tab, 1, "mine"), mine.map(day => day.caught), 6_000_000, 15_000_000)
  expect is_plot_of(shares(tab, 1, "alone"), alone.map(day => day.caught), 6_000_000, 15_000_000)
  expect is_plot_of(shares(tab, 2, "mine"), mine.map(day => day.beetles_left()), 300, 530)
  expect is_plot_of(shares(tab, 2, "alone"), alone.map(day => day.beetles_left()), 300, 530)

  // Each kind of line is in both charts and in the legend.
  expect tab.count(css(".mine polyline[stroke-dasharray='none']")) == 3
  expect tab.count(css(".alone polyline[stroke-dasharray='4 3']")) == 3
}

fn middle_of(tab: BrowserTab, mark: Str) -> F64 {
  box = tab.bounding_box(css(".chart:first-child {mark}"))
  box.y + box.height / 2.0
}

test "on a phone, a ridge's gain parts the lines, and one day's scales span a fifth of their tops" {
  set_time_limit(12m)
  tab = open(is_paused: true)
  hurry(tab, 69)
  drag_field(tab, vec2(65, 14), vec2(64, 56))
  resize(tab, phone)
  hurry(tab, 44)
  tab.click("Journal")
  expect tab.texts(css(".chart text")) == ["15M", "12M", "Day 1", "460", "360", "Day 1"]

  hurry(tab, 390)
  expect tab.texts(css(".chart:first-child text")) == ["15M", "12M", "Day 1", "Day 4"]
  expect middle_of(tab, ".alone rect") - middle_of(tab, ".mine circle") >= 8.0
}

test "the journal keeps 30 days for the keyboard to read, and New empties it" {
  set_time_limit(2h)
  tab = open(is_paused: true)
  for _ in 0..32 { hurry(tab, 130) }
  tab_to(tab, "Journal")
  tab.press("enter")
  expect tab.texts(css(".journal option")) == List.filled_by(30, k => "Day {k + 3}")
  tab_to(tab, "Day to read")
  press_key(tab, "up", 29)
  third = twin_after(3 * 130).ledger.days[2]
  expect tab.value("Day to read") == "3"
  expect figures(tab, ".entry")[1] == "Caught: {third.caught.with_commas()}"

  // Left alone has to be started afresh too, so it's first made to differ.
  tab.press_in(css(".dial svg"), "left")
  tab.click("New dunes")
  expect tab.is_visible(no_entry) and tab.is_visible("Day 1 so far, in drops")
  tab.click("Journal")
  expect not tab.is_visible(css(".last-day"))

  tab.click("Journal")
  hurry(tab, 113)
  expect tab.texts(css(".journal option")) == ["Day 1"]
  counts = tab.texts(css(".entry dd"))
  expect counts[11..] == [counts[1], counts[9]] and counts[1] != untouched_first_days_catch
}
