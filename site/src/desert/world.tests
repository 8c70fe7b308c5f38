import shading { abs, vec2 }
import ./fixtures { lone_ridge }

fn drinkers(world: World) -> List<Beetle> {
  world.beetles.filter(beetle => beetle.body.activity is :drinking)
}

test "a row forms along the crest before dawn, and has broken up by mid-morning" {
  var world = World.on(lone_ridge(), Wind(0), 60, 1)
  world.run_for(day.sunrise)
  row = drinkers(world).filter(beetle => abs(beetle.body.at.x - 60) < 1)
  expect row.size >= 25

  world.run_for(day.fog_ends + 6 - day.sunrise)
  expect drinkers(world).is_empty()
}

test "after sunrise the beetles come down to feed in the hollows, and by midnight they're buried" {
  set_time_limit(2m)
  var world = World.on(Dunes(1), Wind(0), 60, 1)
  world.run_for(80)
  feeders = world.beetles.filter(beetle => beetle.body.activity is :feeding)
  expect feeders.size > 25
  expect feeders.all(beetle => world.habitat.dunes.height_at(beetle.body.at) < 2.5)

  world.run_for(day.length - 81)
  expect world.beetles.all(beetle => beetle.body.activity is :buried)
  expect world.beetles.count(beetle => beetle.body.food >= 16) > 50
}

test "beetles move to a ridge that's raised while they drink" {
  var world = World.on(fixtures.plain(), Wind(0), 60, 1)
  world.run_for(20)
  world.sculpt(Stroke { from: vec2(60, 0), to: vec2(60, 75), raises: true }, 1)
  world.run_for(25)
  expect drinkers(world).count(beetle => abs(beetle.body.at.x - 60) < 1) >= 25
}

fn water_at_sunrise(wind_angle: F32) -> Int {
  var world = World.on(lone_ridge(), Wind(0), 60, 1)
  world.turn_wind(wind_angle)
  world.run_for(day.sunrise)
  world.beetles.sum(beetle => beetle.body.water)
}

test "turning the wind along a ridge leaves its beetles thirsty" {
  expect water_at_sunrise(1.57) < water_at_sunrise(0) * 2 / 3
}

test "a colony grows on good dunes, and drinks and feeds again the next day" {
  set_time_limit(3m)
  var world = World.on(Dunes(1), Wind(0), 60, 1)
  world.run_for(day.length + 28)
  expect world.beetles.size > 70 and drinkers(world).size > 50
  world.run_for(52)
  expect world.beetles.count(beetle => beetle.body.activity is :feeding) > 25
}

test "a colony dwindles on a plain, but doesn't die out" {
  set_time_limit(3m)
  var world = World.on(fixtures.plain(), Wind(0), 100, 1)
  world.run_for(day.length * 3)
  expect world.beetles.size == 80
}

// The proofs are about `step`, and the page opens with `run_for`.
test "running for a while is the same as taking each step" {
  var run = World.on(lone_ridge(), Wind(0), 60, 1), stepped = World.on(lone_ridge(), Wind(0), 60, 1)
  run.run_for(20)
  for _ in 0..600 { stepped.step() }
  expect not drinkers(run).is_empty() and run == stepped
}

// The fog along a line from north to south at sunrise, on a lone ridge in a west wind.
fn fog_along(x: F32, beetle_count: u16) -> Int {
  var world = World.on(lone_ridge(), Wind(0), beetle_count, 1)
  world.run_for(day.sunrise)
  line = List.filled_by(70, y => world.habitat.wind.parcel_at(vec2(x, F32(y) + 2.5)))
  line.sum(parcel => world.habitat.air.fog[parcel])
}

test "the fog is drier behind a row than it would be with no beetles, and as thick before it" {
  expect fog_along(63, 60) < fog_along(63, 0) * 3 / 4
  expect fog_along(50, 60) > fog_along(50, 0) * 9 / 10
}
