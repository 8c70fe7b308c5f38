import shading { abs }
import ./fixtures { lone_ridge }

fn drinkers(world: World) -> List<Beetle> {
  world.beetles.filter(beetle => beetle.body.activity is :drinking)
}

test "a row forms along the crest before dawn, and has broken up by mid-morning" {
  var world = World.on(lone_ridge(), Wind(0), 60, 1)
  world.run_for(day.sunrise)
  row = drinkers(world).filter(beetle => abs(beetle.body.at.x - 60) < 1)
  expect row.size >= 25

  world.run_for(day.fog_ends + 6 - day.sunrise)
  expect drinkers(world).is_empty()
}
