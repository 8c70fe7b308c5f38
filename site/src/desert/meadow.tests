import shading { vec2 }
import ./dunes { Stroke }
import ./fixtures { eastward, lone_ridge, plain }
import ./world { World }

test "when a ridge rises, the grass on it withers and the seeds roll off" {
  var dice = Dice(1)
  var meadow = Meadow(plain(), edit dice)
  ridge = lone_ridge()
  expect meadow.tufts.any(tuft => ridge.height_at(tuft.at) > 2)
  expect meadow.seeds.count(seed => ridge.height_at(seed.at) > 2) > 20

  for _ in 0..20 * day.steps_per_second { meadow.step(ridge, eastward, edit dice) }
  expect meadow.tufts.all(tuft => ridge.height_at(tuft.at) < 2)

  // A seed can balance on the very crest.
  expect meadow.seeds.count(seed => ridge.height_at(seed.at) > 2) <= 3
}

fn Meadow.grass_near(self, place: Vec2, radius: F32) -> Int {
  @tufts.count(tuft => tuft.vigor == 1 and (tuft.at - place).length() < radius)
}

fn Meadow.seeds_near(self, place: Vec2, radius: F32) -> Int {
  @seeds.count(seed => seed.bites > 0 and (seed.at - place).length() < radius)
}

test "grass and seeds come to a hollow that's scooped through a crest, and not to the crest" {
  set_time_limit(12m)
  (is_scooped, middle) = (each(true, false), vec2(76, 37))
  var desert = World(1)
  desert.run_for(18)
  if is_scooped {
    desert.sculpt(Stroke { from: vec2(76, 33), to: vec2(76, 41), raises: false }, 0.6)
  }

  desert.run_for(day.length)
  expect (desert.habitat.meadow.grass_near(middle, 8) > 0) == is_scooped
  if not is_scooped { return }

  desert.run_for(290 - day.length)
  expect desert.time() == day.sunrise and desert.habitat.meadow.seeds_near(middle, 8) >= 10
}
