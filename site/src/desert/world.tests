import random
import shading { Vec2, abs, vec2 }
import ./field
import ./fixtures { lone_ridge }
import ./ledger { Account }

fn drinkers(world: World) -> List<Beetle> {
  world.beetles.filter(beetle => beetle.body.activity is :drinking)
}

test "a row forms along the crest before dawn, and has broken up by mid-morning" {
  var world = World.on(lone_ridge(), Wind(0), 60, 1)
  world.run_for(day.sunrise)
  row = drinkers(world).filter(beetle => abs(beetle.body.at.x - 60) < 1)
  expect row.size >= 25

  world.run_for(day.fog_ends + 6 - day.sunrise)
  expect drinkers(world).is_empty()
}

test "after sunrise the beetles come down to feed in the hollows, and by midnight they're buried" {
  set_time_limit(2m)
  var world = World.on(Dunes(1), Wind(0), 60, 1)
  world.run_for(80)
  feeders = world.beetles.filter(beetle => beetle.body.activity is :feeding)
  expect feeders.size > 25
  expect feeders.all(beetle => world.habitat.dunes.height_at(beetle.body.at) < 2.5)

  world.run_for(day.length - 81)
  expect world.beetles.all(beetle => beetle.body.activity is :buried)
  expect world.beetles.count(beetle => beetle.body.food >= 16) > 50
}

test "beetles move to a ridge that's raised while they drink" {
  var world = World.on(fixtures.plain(), Wind(0), 60, 1)
  world.run_for(20)
  world.sculpt(Stroke { from: vec2(60, 0), to: vec2(60, 75), raises: true })
  world.run_for(25)
  expect drinkers(world).count(beetle => abs(beetle.body.at.x - 60) < 1) >= 25
}

fn water_at_sunrise(wind_angle: F32) -> Int {
  var world = World.on(lone_ridge(), Wind(0), 60, 1)
  world.turn_wind(wind_angle)
  world.run_for(day.sunrise)
  world.beetles.sum(beetle => beetle.body.water)
}

test "turning the wind along a ridge leaves its beetles thirsty" {
  expect water_at_sunrise(1.57) < water_at_sunrise(0) * 2 / 3
}

test "a colony grows on good dunes, and drinks and feeds again the next day" {
  set_time_limit(3m)
  var world = World.on(Dunes(1), Wind(0), 60, 1)
  world.run_for(day.length + 28)
  expect world.beetles.size > 70 and drinkers(world).size > 50
  world.run_for(52)
  expect world.beetles.count(beetle => beetle.body.activity is :feeding) > 25
}

test "a colony dwindles on a plain, but doesn't die out" {
  set_time_limit(3m)
  var world = World.on(fixtures.plain(), Wind(0), 100, 1)
  world.run_for(day.length * 3)
  expect world.beetles.size == 80
}

test "the wind veers a little each midnight, whatever has been done to the dunes or to it" {
  set_time_limit(5m)
  var untouched = World.on(lone_ridge(), Wind(0), 20, each(1, 2))
  var dabbed = copy untouched, turned = copy untouched, veers = List<F32>()
  dabbed.sculpt(Stroke { from: vec2(30, 37), to: vec2(30, 37), raises: true })
  turned.turn_wind(2)
  for _ in 0..4 {
    before = untouched.habitat.wind.wanted_angle
    untouched.run_for(day.length)
    dabbed.run_for(day.length)
    turned.run_for(day.length)
    angle = untouched.habitat.wind.wanted_angle
    expect dabbed.habitat.wind.wanted_angle == angle
    expect turned.habitat.wind.wanted_angle.is_near(angle + 2, 1e-5)
    expect 0 < abs(angle - before) <= 0.2
      and not veers.any(veer => veer.is_near(angle - before, 1e-4))
    veers.push(angle - before)
  }
}

// The proofs are about `step`, and the page opens with `run_for`.
test "running for a while is the same as taking each step" {
  var run = World.on(lone_ridge(), Wind(0), 60, 1), stepped = World.on(lone_ridge(), Wind(0), 60, 1)
  run.run_for(20)
  for _ in 0..600 { stepped.step() }
  expect not drinkers(run).is_empty() and run == stepped
}

// The fog along a line from north to south at sunrise, on a lone ridge in a west wind.
fn fog_along(x: F32, beetle_count: u16) -> Int {
  var world = World.on(lone_ridge(), Wind(0), beetle_count, 1)
  world.run_for(day.sunrise)
  line = List.filled_by(70, y => world.habitat.wind.parcel_at(vec2(x, F32(y) + 2.5)))
  line.sum(parcel => world.habitat.air.fog[parcel])
}

test "the fog is drier behind a row than it would be with no beetles, and as thick before it" {
  expect fog_along(63, 60) < fog_along(63, 0) * 3 / 4
  expect fog_along(50, 60) > fog_along(50, 0) * 9 / 10
}

// Steps a crowded world through its morning, while a viewer raises a ridge and turns the wind.
// `check` is given the beetles as they were before each step, and the world after it.
fn watch_a_morning(seed: u32, check: fn([Beetle], World)) {
  var world = World.on(Dunes(seed), Wind(0.2), 200, seed), viewer = Dice(seed +% 1)
  for step in 1..70 * day.steps_per_second {
    if step % (15 * day.steps_per_second) == 0 {
      world.sculpt(Stroke { from: viewer.anywhere(), to: viewer.anywhere(), raises: true })
      world.turn_wind(viewer.between(-3, 3))
    }

    before = copy world.beetles
    world.step()
    check(before, world)
  }
}

// This doesn't ask `Beetle.stance`, which it checks.
fn is_near_its_place(beetle: Beetle, place: Vec2) -> Bool {
  if beetle.body.activity is :climbing(trip) { return (trip.goal - place).length() < 1.14 }
  beetle.body.activity is :drinking and (beetle.body.at - place).length() < 1.14
}

test "no beetle sets out for a place that another holds or is heading for" {
  set_time_limit(2m)
  var trips = 0
  watch_a_morning(each(1, 2, 3, 4), (before, world) => {
    for index, beetle in world.beetles {
      if before[index].body.activity is :climbing(_) { continue }
      :climbing(trip) = beetle.body.activity else continue
      expect world.beetles.count(other => is_near_its_place(other, trip.goal)) == 1
      trips += 1
    }
  })

  expect trips > 400
}

test "no beetle sets out for a place that it can't reach before the fog ends" {
  set_time_limit(2m)
  watch_a_morning(each(1, 2, 3, 4), (before, world) => {
    for index, beetle in world.beetles {
      if before[index].body.activity is :climbing(_) { continue }
      :climbing(trip) = beetle.body.activity else continue
      expect world.time() + (trip.goal - beetle.body.at).length() / 3 < 64
    }
  })
}

test "each stride is short, and is paid for by its length and its climb" {
  set_time_limit(2m)
  watch_a_morning(each(1, 2, 3, 4), (before, world) => {
    for index, beetle in world.beetles {
      (was, now) = (before[index].body, beetle.body)
      if was.at == now.at { continue }
      length = (now.at - was.at).length()
      rise = world.habitat.dunes.height_at(now.at) - world.habitat.dunes.height_at(was.at)
      expect length < 0.1001 and field.has(now.at)
      expect F32(was.water - now.water).is_near(max(length * 110 + max(rise, 0) * 420, 1), 0.501)
    }
  })
}

test "a beetle feels just those neighbors that are above ground, where they last were" {
  var world = World.on(lone_ridge(), Wind(0), 60, 1)
  world.run_for(10)
  above_ground = world.beetles
    .filter(beetle => beetle.body.activity is not :buried)
    .map(beetle => crowd.Member { id: beetle.id, at: beetle.body.at })
  world.step()

  var felt = List<crowd.Member>()
  world.habitat.bodies.each_near(field.center, 200, member => felt.push(member))
  expect 10 < felt.size < 50 and felt.sorted_by(member => member.id) == above_ground
}

// What a beetle holds.
data Store { water: body.Water, food: body.Food = 0 }

// Beetles that hold these stores, in the order of their births.
fn colony_of(stores: [Store]) -> List<Beetle> {
  var dice = Dice(1), beetles = List<Beetle>()
  for id, store in stores {
    var eater = Body(dice.anywhere(), store.water)
    eater.forage()
    eater.start_feeding()
    for _ in 0..store.food { _ = eater.swallow() }
    eater.bury()
    beetles.push(Beetle(id, eater, edit dice))
  }

  beetles
}

// A world that had these beetles just before midnight, just after it.
fn past_midnight(beetles: [Beetle]) -> World {
  empty = World.on(fixtures.plain(), Wind(0), 0, 1)
  water = beetles.sum(beetle => beetle.body.water)
  last_step = day.length * day.steps_per_second - 1
  var world = World {
    habitat: Habitat { ..empty.habitat, air: Air(missing: water), steps: last_step },
    beetles,
    ledger: Ledger(water, beetles.size),
    seed: 1,
    next_id: beetles.size,
  }

  world.step()
  world
}

// The colony just after midnight, in the order of its births.
fn through_midnight(beetles: [Beetle]) -> List<Beetle> {
  past_midnight(beetles).beetles.sorted_by(beetle => beetle.id)
}

// What each beetle holds just after midnight, by its id. The very same beetles have to come of
// listing the colony in reverse, or shuffled.
fn ids_after_midnight(at_dusk: [Store]) -> List<(Int, Store)> {
  var beetles = colony_of(at_dusk), shuffler = random.new(1)
  after = through_midnight(beetles)
  is_same_reversed = through_midnight(beetles.reversed()) == after
  shuffler.shuffle(edit beetles)
  is_same_shuffled = through_midnight(beetles) == after
  expect is_same_reversed and is_same_shuffled
  after.map(beetle => (beetle.id, Store { water: beetle.body.water, food: beetle.body.food }))
}

fn after_midnight(at_dusk: [Store]) -> List<Store> {
  ids_after_midnight(at_dusk).map(((_, store)) => store)
}

fn fed(count: Size, water: body.Water) -> List<Store> {
  List.filled(count, Store { water, food: 24 })
}

fn unfed(count: Size, water: body.Water) -> List<Store> { List.filled(count, Store { water }) }

test "only a beetle that has both drunk and eaten well has young, who get a third of its water" {
  expect after_midnight([Store { water: 54_000, food: 24 }])
    == [Store { water: 21_000 }, Store { water: 18_000 }]
  expect after_midnight([Store { water: 54_000, food: 23 }]) == [Store { water: 33_000 }]
  expect after_midnight([Store { water: 48_000, food: 24 }]) == [Store { water: 29_000 }]
  expect after_midnight([]).is_empty()
}

test "a beetle that runs dry dies, unless the colony is down to 80" {
  (dry, damp) = (Store { water: 4500 }, Store { water: 4501 })
  expect after_midnight(List.filled(10, dry) + List.filled(90, damp))
    == List.filled(90, Store { water: 1 })
  expect after_midnight(List.filled(100, dry)).size == 80
  expect after_midnight(List.filled(50, dry)).size == 50
}

test "births stop when the colony reaches 600" {
  thriving = Store { water: 54_000, food: 24 }
  expect after_midnight(List.filled(299, thriving)).size == 598
  expect after_midnight(List.filled(400, thriving)).size == 600
}

test "the dead make room for young in a full colony" {
  expect after_midnight(fed(20, 54_000) + unfed(560, 9000) + unfed(20, 4500))
    == unfed(20, 21_000) + unfed(560, 3000) + unfed(20, 18_000)
}

test "the young don't count toward the 80 that are kept alive" {
  expect after_midnight(fed(20, 54_000) + unfed(40, 9000) + unfed(20, 4500))
    == unfed(20, 21_000) + unfed(40, 3000) + unfed(20, 0) + unfed(20, 18_000)
}

test "the last room goes to the young of the wettest parent, and of the elder in a tie" {
  expect after_midnight(unfed(596, 9000) + fed(1, 50_000) + fed(2, 60_000))
    == unfed(596, 3000) + unfed(1, 30_334) + unfed(1, 23_667) + unfed(1, 37_000) + unfed(1, 20_000)
}

test "the dry beetle that's spared is the wettest, and the elder in a tie" {
  after = ids_after_midnight(unfed(79, 9000) + unfed(1, 1000) + unfed(2, 4000))
  expect after.size == 80 and after[79] == (80, Store { water: 0 })
  expect after[..79] == List.filled_by(79, id => (id, Store { water: 3000 }))
}

// Midnight worked out for each beetle alone, by counting those that come before it.
fn modeled_midnight(at_dusk: [Store]) -> List<(Int, Store)> {
  var elders = List<(Int, Store)>(), young = List<(Int, Store)>()
  survivors = max(at_dusk.count(store => store.water > 4500), min(at_dusk.size, 80))
  for id, store in at_dusk {
    ahead = at_dusk[..id].filter(other => other.water >= store.water)
      + at_dusk[id..].filter(other => other.water > store.water)
    if store.water <= 4500 and ahead.size >= 80 { continue }
    var water = store.water
    births_ahead = ahead.count(other => other.water > 48_000 and other.food == 24)
    if water > 48_000 and store.food == 24 and survivors + births_ahead < 600 {
      young.push((at_dusk.size + births_ahead, Store { water: water / 3 }))
      water -= water / 3
    }

    elders.push((id, Store { water: max(water - water / 3 - 3000, 0) }))
  }

  elders + young.sorted_by(((id, _)) => id)
}

test "near either limit, midnight agrees with a plain model, in any order" (seed: u32) {
  set_time_limit(5m)

  // There are few amounts, so that ties are common, and they lie on both sides of each threshold.
  amounts: List<body.Water> = [0, 4000, 4500, 4501, 48_000, 48_001, 60_000, 72_000]
  var dice = Dice(seed)
  size = if dice.chance(0.5) { 70 + dice.below(80) } else { 560 + dice.below(41) }
  dry_share = dice.between(0, 0.5)
  at_dusk = List.filled_by(size, _ => {
    water = amounts[if dice.chance(dry_share) { dice.below(3) } else { 3 + dice.below(5) }]
    Store { water, food: 23 + dice.below(2) }
  })

  expect ids_after_midnight(at_dusk) == modeled_midnight(at_dusk)
}

// ## The ledger

test "the first day on the first dunes is counted to the drop, and the second begins from it" {
  set_time_limit(5m)
  var world = World(1)
  world.run_for(day.length)
  expect world.ledger.days == [
    Account {
      day: 1,
      water_at_start: 3_600_000,
      caught: 14_213_603,
      to_stances: 1_203_843,
      to_seeds: 2_919_287,
      to_night: 5_140_436,
      beetles_at_start: 400,
      born: 86,
      died: 34,
      hungry: 13,
    },
  ]
  expect world.ledger.today == Account { day: 2, water_at_start: 8_550_037, beetles_at_start: 452 }
}

test "the night takes what the dead held, and nothing of what the young are given" {
  peckish = List.filled(10, Store { water: 54_000, food: 23 })
  colony = colony_of(fed(20, 54_000) + peckish + unfed(550, 9000) + unfed(20, 4500))
  account = past_midnight(colony).ledger.days[0]
  expect (account.born, account.died, account.hungry) == (20, 20, 10)
  expect account.to_night == 3_900_000
  expect (account.water_left(), account.beetles_left()) == (2_760_000, 600)
}

test "a beetle isn't hungry if it lacked the water for young, or only the room" {
  colony = colony_of(fed(598, 54_000) + unfed(1, 48_000) + unfed(1, 48_001))
  account = past_midnight(colony).ledger.days[0]
  expect (account.born, account.died, account.hungry) == (0, 0, 1)
}

fn water_in(beetles: [Beetle]) -> Int { beetles.sum(beetle => beetle.body.water) }

// Steps through a day, and works out its account from what's seen of the beetles. None of them
// stirs in midnight's own step.
fn observe_day(edit world: World, number: Int, edit viewer: Dice) -> Account {
  var seen = Account {
    day: number,
    water_at_start: water_in(world.beetles),
    beetles_at_start: world.beetles.size,
  }

  for _ in 1..day.length * day.steps_per_second {
    if viewer.chance(0.001) {
      world.sculpt(Stroke {
        from: viewer.anywhere(),
        to: viewer.anywhere(),
        raises: viewer.chance(0.5),
      })

      world.turn_wind(viewer.between(-3, 3))
    }

    before = world.beetles.map(beetle => beetle.body)
    world.step()
    for index, was in before {
      change = world.beetles[index].body.water - was.water
      match was.activity {
        :drinking => seen.caught += change
        :climbing(_) => seen.to_stances -= change
        :foraging => seen.to_seeds -= change
        else => {}
      }
    }
  }

  elders = copy world.beetles
  world.step()
  Account {
    ..seen,
    to_night: water_in(elders) - water_in(world.beetles),
    born: world.beetles.count(beetle => elders.all(elder => elder.id != beetle.id)),
    died: elders.count(elder => world.beetles.all(beetle => beetle.id != elder.id)),
    hungry: elders.count(elder => elder.body.water > 48_000 and elder.body.food != 24),
  }
}

test "the ledger agrees with an onlooker, while a viewer sculpts and turns the wind" {
  set_time_limit(5m)
  seed: u32 = each(2, 3)
  var world = World.on(Dunes(seed), Wind(0.2), 200, seed), viewer = Dice(seed +% 1)
  seen = List.filled_by(3, k => observe_day(edit world, k + 1, edit viewer))
  expect world.ledger.days == seen
  expect seen.any(account => account.born > 0) and seen.any(account => account.died > 0)
}

test "the ledger keeps the last 30 days" {
  var books = Ledger(0, 0)
  for _ in 0..32 { books.close_day(0) }
  expect books.days.map(account => account.day) == List.filled_by(30, k => k + 3)
}
