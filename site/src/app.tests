// The picture through a day, the dial and the almanac.
import shading { Vec2, vec2 }
import test_tabs { css, open_tab, wait }
import ./desert/beetle { Beetle }
import ./desert/world { World }
import ./testing/inputs { closing_in, drag_field, watch }
import ./testing/pixels { brightness, field_color, look, pixel_color }
import ./testing/tabs { open }
import ./testing/twins { beetle_where, twin_after }
import ./testing/views { is_in_plain_view }

with test_tabs

// A few beetles that have been drinking well.
fn on_the_crests(twin: World) -> List<Beetle> {
  twin.beetles.filter(
    beetle => beetle.pose.headstand > 0.99
      and beetle.pose.dew > 0.8
      and is_in_plain_view(beetle.body.at)
  )[..8]
}

test "a browser with no GPU is told what it needs" {
  expect open_tab("/").is_visible("This page needs WebGPU.")
}

test "fog pales the sand upwind of the rows, and the lee behind them is dark" {
  set_time_limit(12m)
  tab = open()
  look(tab, after: 7s)
  row = on_the_crests(twin_after(7))
  expect brightness(tab, row.map(beetle => beetle.body.at - vec2(4, 0))) > 120
  expect brightness(tab, row.map(beetle => beetle.body.at + vec2(4, 0))) < 80
}

test "the morning sun lights the dunes' eastern faces orange" {
  set_time_limit(12m)
  tab = open()
  look(tab, after: 44s)
  crests = on_the_crests(twin_after(7)).map(beetle => beetle.body.at)
  expect brightness(tab, crests.map(at => at + vec2(3, 0)))
    > brightness(tab, crests.map(at => at - vec2(3, 0))) + 40
  sunlit = field_color(tab, crests[0] + vec2(3, 0))
  expect sunlit.r > 200 and sunlit.b < 130
}

test "beetles stand on the crests, dark against the fog, with a bright drop at their upwind end" {
  set_time_limit(12m)
  tab = open()
  look(tab, after: 7s)
  row = on_the_crests(twin_after(7))
  expect brightness(tab, row.map(beetle => beetle.body.at - beetle.pose.facing() * 0.2)) < 110
  expect brightness(tab, row.map(beetle => beetle.body.at + beetle.pose.facing() * 0.58)) > 190
}

test "by day the hollows have green grass, pale seeds and black beetles at their food" {
  set_time_limit(12m)
  tab = open()
  look(tab, after: 64s)
  twin = twin_after(64)
  tufts = twin.habitat.meadow.tufts.map(tuft => tuft.at).filter(is_in_plain_view)[..6]
  expect tufts
      .map(at => field_color(tab, at + vec2(0.15, 0)))
      .count(color => color.g > color.r - 15)
    >= 5

  seeds = twin.habitat.meadow.seeds.filter(seed => seed.bites == 8 and seed.velocity == Vec2.zero())
  husks = seeds.map(seed => seed.at).filter(is_in_plain_view)[..8]
  expect brightness(tab, husks) > brightness(tab, husks.map(at => at + vec2(0.7, 0))) + 20

  feeders = twin.beetles.filter(beetle => beetle.body.activity is :feeding)
  expect brightness(tab, feeders.map(beetle => beetle.body.at).filter(is_in_plain_view)[..8]) < 80
}

test "the beetles leave stitched tracks as they come down" {
  set_time_limit(12m)
  tab = open()
  look(tab, after: 48s)
  stitches = twin_after(48).tracks.stitches
    .reversed()[2000..]
    .filter(stitch => is_in_plain_view(stitch.at))[..12]
  prints = stitches.map(stitch => stitch.at + vec2(-0.125, 0.24).rotate(stitch.facing))
  expect brightness(tab, prints) < brightness(tab, stitches.map(stitch => stitch.at)) - 8
}

test "a drag raises a ridge with a shaded side, and a scoop takes it away" {
  set_time_limit(12m)
  tab = open()
  (from, to, lee) = (vec2(52, 25), vec2(52, 45), [vec2(55, 32), vec2(55, 35), vec2(55, 38)])
  look(tab)
  before = brightness(tab, lee)
  drag_field(tab, from, to)
  look(tab, after: 1s)
  shaded = brightness(tab, lee)
  expect shaded < before - 15

  tab.click("Scoop")
  drag_field(tab, from, to)
  look(tab, after: 1s)
  expect brightness(tab, lee) > shaded + 15
}

test "the wind turns by its dial, or by a drag on the sand" {
  set_time_limit(12m)
  tab = open()
  expect tab.is_visible("Wind from W")
  tab.point_at(css(".dial svg"), 0.0, 35.0)
  tab.pointer_down()
  tab.pointer_up()
  expect tab.is_visible("Wind from N")

  tab.click("Wind")
  expect tab.is_visible("Drag the way that you want the wind to blow.")
  drag_field(tab, vec2(60, 40), vec2(50, 30))
  expect tab.is_visible("Wind from SE")
}

test "a right click on the dial leaves the wind alone" {
  set_time_limit(12m)
  tab = open(is_paused: true)
  tab.point_at(css(".dial svg"), 0.0, 35.0)
  tab.right_click(css(".dial svg"))
  expect tab.is_visible("Wind from W")
}

test "the almanac follows the world as it pauses, hurries, loses its GPU and starts afresh" {
  set_time_limit(12m)
  tab = open(is_paused: true)
  wait(5s)
  drinking = twin_after(0).beetles.count(beetle => beetle.body.activity is :drinking)
  expect tab.texts(css("header p"))
    == ["04:30 · Fog from the sea", "400 beetles: {drinking} drinking, 0 feeding"]

  tab.set_frame_rate(16)
  tab.click("Hurry")
  wait(5200ms)
  tab.click("Pause")
  tab.set_frame_rate(4)
  tab.lose_gpu(missing_for: 1s)
  look(tab, after: 6s)
  expect tab.is_visible("05:30 · First light") and field_color(tab, vec2(60, 40)).b > 60

  tab.set_gpu_drawing(false)
  tab.click("New dunes")
  expect tab.is_visible("04:30 · Fog from the sea")
}

test "a tap closes in on a beetle, rings it in gold, and tells what it's doing" {
  set_time_limit(12m)
  tab = open(is_paused: true)
  walker = beetle_where(twin_after(0), beetle => beetle.body.activity is :climbing(_))
  :climbing(trip) = walker.body.activity else panic("it's walking")
  watch(tab, walker.body.at)
  look(tab, after: closing_in)
  expect tab.texts(css(".card p")) == [
    "Walking to a better stance",
    "It expects to gain {trip.gain.with_commas()} drops, and has spent {trip.spent.with_commas()}.",
  ]

  // The beetle is now in the middle of the window, and its ring is about 34 pixels out.
  across_the_ring = List.filled_by(12, k => pixel_color(tab, vec2(508 + F32(k), 300)))
  expect across_the_ring.any(color => color.r > 230 and color.r > color.b + 40)
}
