import ./fixtures { eastward, lone_ridge, plain }

test "when a ridge rises, the grass on it withers and the seeds roll off" {
  var dice = Dice(1)
  var meadow = Meadow(plain(), edit dice)
  ridge = lone_ridge()
  expect meadow.tufts.any(tuft => ridge.height_at(tuft.at) > 2)
  expect meadow.seeds.count(seed => ridge.height_at(seed.at) > 2) > 20

  for _ in 0..20 * day.steps_per_second { meadow.step(ridge, eastward, edit dice) }
  expect meadow.tufts.all(tuft => ridge.height_at(tuft.at) < 2)

  // A seed can balance on the very crest.
  expect meadow.seeds.count(seed => ridge.height_at(seed.at) > 2) <= 3
}
