import ./fixtures { eastward, lone_ridge, southward, westward }

test "heights and slopes are read where they were put" {
  dunes = Dunes.shaped(at => at.x * 0.02 + at.y * 0.05)
  expect dunes.height_at(vec2(30.1, 20.4)).is_near(1.622, 0.001)
  expect (dunes.slope_at(vec2(30, 20)) - vec2(0.02, 0.05)).length() < 0.001
  expect dunes.height_at(vec2(-50, -50)) == dunes.heights[0]
}

test "a crest gets the most wind and the lee the least, from either side" {
  ridge = lone_ridge()
  downwind = each(eastward, westward)
  crest = vec2(60, 30)
  windward = ridge.exposure_at(crest - downwind * 4, downwind)
  expect ridge.exposure_at(crest, downwind) > windward * 3
  expect ridge.exposure_at(crest + downwind * 4, downwind) < windward / 3
}

test "a ridge that lies along the wind catches little of it" {
  (ridge, crest) = (lone_ridge(), vec2(60, 30))
  expect ridge.exposure_at(crest, southward) < ridge.exposure_at(crest, eastward) / 2
}

test "a new dune field has both crests and hollows" {
  dunes = Dunes.new(each(0, 1, 2, u32.max_value()))
  expect dunes.heights.all(height => 0 <= height <= tallest)
  expect dunes.heights.any(height => height > 5) and dunes.heights.any(height => height < 0.5)
}

test "a stroke raises a ridge or digs a trough, and leaves the far sand alone" {
  var sand = Dunes.shaped(_ => 3)
  _ = sand.sculpt(Stroke { from: vec2(30, -20), to: vec2(30, 40), raises: true })
  _ = sand.sculpt(Stroke { from: vec2(90, 30), to: vec2(90, 30), raises: false })
  expect sand.height_at(vec2(30, 30)) > 7 and sand.height_at(vec2(90, 30)) < 0.1
  expect sand.height_at(vec2(60, 30)) == 3 and sand.height_at(vec2(30, 55)) == 3
  expect sand.heights.all(height => 0 <= height <= tallest)
}
