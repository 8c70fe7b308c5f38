// Reads the page's pixels, where a twin of its world says to look.
import shading { Vec2, vec2 }
import test_tabs { BrowserTab }
import ../desert/crowd { Crowd }
import ../testing/pixels { brightness, field_color, look }
import ../testing/tabs { open, pause_after }
import ../testing/twins { twin_after }
import ../testing/views { desk, desk_opening, is_in_plain_view }
import ./relief { Ground }

with test_tabs

const opening_camera = Camera2d { top_left: desk_opening.top_left, size: desk_opening.size }

test "the busiest hollow isn't burnt black at the end of the day" {
  set_time_limit(12m)
  tab = open()
  look(tab, after: 108s)
  expect tab.is_visible("22:20 · Clear night")
  trampled = List.filled_by(12, k => vec2(88.5, 39.5).mix(vec2(86.5, 47), F32(k) / 11))
  expect brightness(tab, trampled) > brightness(tab, trampled.map(at => at + vec2(6, 0))) * 2 / 3
}

// How bright the page shows a place, as a percentage of how bright untrodden sand would be there.
fn percent_of_bare(tab: BrowserTab, twin: World, at: Vec2) -> Int {
  dunes = twin.habitat.dunes
  (moment, height) = (Scene.of(twin.habitat, opening_camera, 600, 0), dunes.height_at(at))
  var skyline: F32 = -1
  for halves in 1..=40 {
    distance = F32(halves) / 2
    skyline =
      max(skyline, (dunes.height_at(at + moment.light.bearing * distance) - height) / distance)
  }

  ground = Ground { height, slope: dunes.slope_at(at), skyline, shelter: 0 }
  bare = develop(sand.color_at(at, ground, moment), desk_opening.pixel_of(at) / desk).to_srgb()
  (F32(field_color(tab, at).g) / 255 / bare.g * 100).to_int_clamped()
}

// Whether only sand and tracks can be seen at a place.
fn is_uncovered(twin: World, at: Vec2) -> Bool {
  is_in_plain_view(at)
    and twin.beetles.all(beetle => beetle.pose.depth == 1 or (beetle.body.at - at).length() > 1.3)
    and twin.habitat.meadow.tufts.all(tuft => (tuft.at - at).length() > 3)
    and twin.habitat.meadow.seeds.all(seed => seed.bites == 0 or (seed.at - at).length() > 0.5)
}

// A footprint, with the number of stitches that are within a unit of it, and its age in steps.
data Print { at: Vec2, neighbors: Int, age: Int }

fn prints_in(twin: World) -> List<Print> {
  var stitches = Crowd()
  for id, stitch in twin.tracks.stitches { stitches.add(id, stitch.at) }
  twin.tracks.stitches.filter_map(stitch => {
    at = stitch.at + vec2(-0.125, 0.24).rotate(stitch.facing)
    if not is_uncovered(twin, at) { return none }
    var neighbors = 0
    stitches.each_near(at, 1, _ => { neighbors += 1 })
    some(Print { at, neighbors, age: twin.habitat.steps - stitch.step })
  })
}

test "the most trampled ground stays nearly as bright as bare sand, and a lone track is clear" {
  set_time_limit(12m)
  seconds = each(62, 88)
  (tab, twin) = (pause_after(seconds), twin_after(seconds))
  look(tab)
  prints = prints_in(twin)
  trampled = prints
    .sorted_by(print => -print.neighbors)[..30]
    .map(print => percent_of_bare(tab, twin, print.at))
  lone = prints
    .filter(print => print.neighbors <= 5)
    .sorted_by(print => print.age)[..20]
    .map(print => percent_of_bare(tab, twin, print.at))

  // No pixel is darker than the middle of one fresh print, which has about half the sand's
  // brightness.
  expect trampled.sum() / 30 >= 80 and trampled.all(percent => percent >= 45)
  expect lone.sum() / 20 <= 77
}

// Where a beetle's western ray would be, a unit out from its drop and well clear of its body.
fn on_ray(beetle: Beetle) -> Vec2 {
  beetle.body.at + beetle.pose.facing() * (0.58 * beetle.pose.headstand) - vec2(1, 0)
}

// How much brighter the rays are than the ground on each side, for the six of these beetles whose
// turn it most is to flash, wet or not.
fn ray_contrast(tab: BrowserTab, twin: World, beetles: [Beetle]) -> Int {
  moment = Scene.of(twin.habitat, opening_camera, 600, 1)
  rays = beetles
    .filter(beetle => is_in_plain_view(beetle.body.at))
    .sorted_by(beetle => -Figure.of(beetle, 1).glint_at(vec2(0.3, 0.5), 1, moment).g)[..6]
    .map(on_ray)
  beside = rays.flat_map(at => [at - vec2(0, 0.35), at + vec2(0, 0.35)])
  brightness(tab, rays) - brightness(tab, beside)
}

test "at 05:30, some of the drinking beetles flash with rays that reach beyond their bodies" {
  set_time_limit(12m)
  (tab, twin) = (pause_after(20), twin_after(20))
  look(tab)
  expect tab.is_visible("05:30 · First light")
  wet = twin.beetles.filter(beetle => beetle.body.activity is :drinking and beetle.pose.dew > 0.8)
  expect ray_contrast(tab, twin, wet) > 10
}

test "at noon, no beetle flashes" {
  set_time_limit(12m)
  tab = open()
  look(tab, after: 68250ms)
  expect tab.is_visible("12:00 · Dry heat")
  var twin = twin_after(68)
  for _ in 0..15 { twin.step() }

  // Neighbors and seeds would be taken for rays, so the picture is read only where there are none.
  alone = twin.beetles.filter(beetle => is_uncovered(twin, beetle.body.at - vec2(1.35, 0)))
  expect ray_contrast(tab, twin, alone) <= 10
  moment = Scene.of(twin.habitat, opening_camera, 600, 1)
  expect twin.beetles.all(
    beetle => Figure.of(beetle, 1).glint_at(vec2(0.5, 0.5), 1, moment).a < 0.001
  )
}
