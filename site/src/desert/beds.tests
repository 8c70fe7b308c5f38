import shading { vec2 }
import ./day
import ./dice { Dice }
import ./dunes { Stroke }
import ./fixtures { eastward, plain }
import ./meadow { Meadow }
import ./wind { Wind }
import ./world { World }

fn grass_near(plants: Meadow, place: Vec2, radius: F32) -> Int {
  plants.tufts.count(tuft => tuft.vigor == 1 and (tuft.at - place).length() < radius)
}

fn seeds_near(plants: Meadow, place: Vec2, radius: F32) -> Int {
  plants.seeds.count(seed => seed.bites > 0 and (seed.at - place).length() < radius)
}

test "grass and seeds come to a hollow that's scooped through a crest, and not to the crest" {
  set_time_limit(12m)
  (is_scooped, middle) = (each(true, false), vec2(76, 37))
  var desert = World.at_opening(1)
  if is_scooped {
    desert.sculpt(Stroke { from: vec2(76, 33), to: vec2(76, 41), raises: false })
  }

  desert.run_for(day.length)
  expect (grass_near(desert.habitat.meadow, middle, 8) > 0) == is_scooped
  if not is_scooped { return }

  desert.run_for(290 - day.length)
  expect desert.time() == day.sunrise and seeds_near(desert.habitat.meadow, middle, 8) >= 10
}

// As on the page, a drag is a chain of short strokes.
fn drag_along(edit desert: World, path: Stroke) {
  pieces = max(((path.to - path.from).length() / 2).to_int_clamped(), 1)
  for piece in 0..pieces {
    (start, end) = (F32(piece) / F32(pieces), F32(piece + 1) / F32(pieces))
    desert.sculpt(Stroke {
      ..path,
      from: path.from.mix(path.to, start),
      to: path.from.mix(path.to, end),
    })
  }
}

fn scoop_at(place: Vec2) -> Stroke { Stroke { from: place, to: place, raises: false } }

// Makes a few short drags close together.
// Returns the places that a scoop made low enough for grass, and that no ridge has covered since.
fn sculpt_at_random(edit desert: World, edit viewer: Dice) -> List<Vec2> {
  places = List.filled_by(116 * 71, k => vec2(F32(k % 116), F32(k / 116)) + 2.25)
  middle = viewer.anywhere()
  var opened = List<Vec2>()
  for number in 0..1 + viewer.below(5) {
    from = viewer.near(middle, 14)
    stroke = Stroke { from, to: viewer.near(from, 10), raises: number > 0 and viewer.chance(0.4) }
    opened += places.filter(at => desert.habitat.dunes.height_at(at) >= 1.1)
    drag_along(edit desert, stroke)
    opened.retain(at => desert.habitat.dunes.height_at(at) < 1.1)
    desert.run_for(viewer.below(3))
  }

  opened
}

test "grass comes to all the low ground that scoops make, and there's no more in all" (seed: u32) {
  set_time_limit(12m)
  var desert = World.on(Dunes(seed), Wind(0), 0, seed), viewer = Dice(seed +% 1)
  opened = sculpt_at_random(edit desert, edit viewer)
  desert.run_for(15)
  expect opened.first_where(at => grass_near(desert.habitat.meadow, at, 6) == 0) is none
  expect desert.habitat.meadow.tufts.size == 56 and desert.habitat.meadow.seeds.size == 1500
}

test "within a day, seeds are shed by all the low ground that scoops make" {
  set_time_limit(12m)
  seed: u32 = each(1, 2, 3, 4, 5, 6)
  var desert = World(seed), viewer = Dice(seed +% 1)
  desert.run_for(viewer.below(day.length))
  var waiting = sculpt_at_random(edit desert, edit viewer)
  for _ in 0..day.length * day.steps_per_second {
    before = copy desert.habitat.meadow.seeds
    desert.step()
    for slot, shed in desert.habitat.meadow.seeds {
      if shed.bites > before[slot].bites { waiting.retain(at => (at - shed.at).length() >= 6) }
    }
  }

  expect waiting.first() is none
}

test "scooped ground gets 28 tufts at most, and the newest hollows take them from the oldest" {
  // The 30 hollows are in the north, and the field's own grass is all south of them.
  var dice = Dice(1)
  sloping = Dunes.shaped(at => (field.height - at.y) / 40)
  var meadow = Meadow(sloping, edit dice)
  hollows = List.filled_by(30, k => vec2(F32(k % 15), F32(k / 15)) * 8 + 3)
  flat = plain()
  for hollow in hollows {
    meadow.replant([hollow], flat)
    for _ in 0..day.steps_per_second { meadow.step(flat, eastward, edit dice) }
  }

  for _ in 0..12 * day.steps_per_second { meadow.step(flat, eastward, edit dice) }
  expect hollows.map(hollow => grass_near(meadow, hollow, 1)) == [0, 0] + List.filled(28, 1)
  expect meadow.tufts.count(tuft => tuft.vigor == 1 and tuft.at.y > 30) == 28
}

test "a hollow that's widened between two trenches keeps its grass, and one that isn't loses it" {
  set_time_limit(12m)
  (is_widened, is_in_one_stroke) = (each(true, false), each(true, false))
  var desert = World.at_opening(1)
  desert.sculpt(scoop_at(vec2(76, 37)))
  for y in [F32(12), 62] {
    if y == 62 and is_widened { desert.sculpt(scoop_at(vec2(76, 39))) }
    trench = Stroke { from: vec2(5, y), to: vec2(115, y), raises: false }
    if is_in_one_stroke { desert.sculpt(trench) } else { drag_along(edit desert, trench) }
  }

  desert.run_for(15)
  expect (grass_near(desert.habitat.meadow, vec2(76, 39), 6) > 0) == is_widened
  expect desert.habitat.meadow.tufts.size == 56
}

// The number of the last stroke that opened any ground within 6 units of a place.
fn last_scooped(place: Vec2, history: [List<Vec2>]) -> Int {
  history.find_last_where(opened => opened.any(at => (at - place).length() < 6))
    else panic("it was never scooped")
}

test "a scoop never takes a tuft while older ground keeps one" (seed: u32) {
  set_time_limit(12m)
  var sand = Dunes(seed), dice = Dice(seed)
  var meadow = Meadow(sand, edit dice), history = List<List<Vec2>>()
  for _ in 0..30 {
    (from, before) = (dice.anywhere(), meadow.beds.list.map(bed => bed.root))
    opened = sand.sculpt(Stroke { from, to: dice.near(from, 20), raises: false })
    meadow.replant(opened, sand)
    history.push(opened.filter(at => field.confine(at) == at))
    kept = meadow.beds.list.map(bed => bed.root)
    for lost in before.filter(root => not kept.has(root)) {
      expect kept.size == 28
      age = last_scooped(lost, history)
      expect kept.all(root => last_scooped(root, history) >= age)
    }
  }
}

test "the 28 hollows that were last scooped or widened have grass, whatever ridges do" (seed: u32) {
  set_time_limit(12m)
  (flat, hollows) = (plain(), List.filled_by(40, k => vec2(F32(k % 8), F32(k / 8)) * 14 + 8))
  var dice = Dice(seed)
  var meadow = Meadow(flat, edit dice), oldest_first = List<Vec2>()
  for _ in 0..100 {
    hollow = hollows[dice.below(hollows.size)]
    bed = meadow.beds.list.first_where(other => (other.root - hollow).length() < 6)
    if bed is some(wide) and wide.ground.size > 1 and dice.chance(0.2) {
      // A ridge buries the tuft's root, and leaves the rest of the hollow.
      meadow.replant([], Dunes.shaped(at => if (at - wide.root).length() < 0.4 { 5 } else { 0 }))
    } else {
      meadow.replant(
        [0, 1].map(_ => hollow + vec2(F32(dice.below(3)), F32(dice.below(3))) + 0.25),
        flat,
      )
      oldest_first = oldest_first.filter(other => other != hollow) + [hollow]
      if oldest_first.size > 28 { oldest_first.remove(0) }
    }

    grassy = hollows.filter(at => meadow.beds.list.any(other => (other.root - at).length() < 6))
    expect grassy == hollows.filter(at => oldest_first.has(at))
  }

  for _ in 0..15 * day.steps_per_second { meadow.step(flat, eastward, edit dice) }
  expect oldest_first.all(hollow => grass_near(meadow, hollow, 6) > 0)
}

test "the natural hollows go on feeding the colony when scoops have taken all the grass they can" {
  set_time_limit(12m)
  var desert = World(each(1, 2, 3))
  natural = desert.habitat.meadow.tufts
    .map(tuft => tuft.at)
    .filter(at => desert.habitat.dunes.suits_grass_at(at))
  for y in [3, 9, 15, 21] {
    desert.sculpt(Stroke { from: vec2(0, F32(y)), to: vec2(120, F32(y)), raises: false })
  }

  expect desert.habitat.meadow.beds.list.size == 28
  desert.run_for(day.length * 2 + 80)
  expect natural.all(at => grass_near(desert.habitat.meadow, at, 15) > 0)

  // With no scoops, about five beetles are feeding for each tuft at this hour.
  feeders = desert.beetles.filter(beetle => beetle.body.activity is :feeding)
  expect feeders.count(beetle => beetle.body.at.y > 30)
    > desert.habitat.meadow.tufts.count(tuft => tuft.at.y > 30) * 3
  desert.run_for(day.length - 81)
  expect desert.beetles.count(beetle => beetle.body.food >= 16) > 300
}
