fn blow_between(edit wind: Wind, edit sheet: Air, from: Int, to: Int) {
  for step in from * day.steps_per_second..to * day.steps_per_second { wind.blow(edit sheet, step) }
}

test "the fog rolls in from upwind, and has all gone by noon" {
  var wind = Wind(each(0, pi, 1.5)), sheet = Air()
  (upwind, downwind) = (field.center - wind.downwind * 36, field.center + wind.downwind * 36)
  blow_between(edit wind, edit sheet, 0, 11)
  expect sheet.fog[wind.parcel_at(upwind)] > 200 and sheet.fog[wind.parcel_at(downwind)] == 0

  blow_between(edit wind, edit sheet, 11, 30)
  expect sheet.fog[wind.parcel_at(downwind)] > 250

  blow_between(edit wind, edit sheet, 30, 80)
  expect sheet.fog.sum() == 0
}

test "a dried parcel travels with the wind, and mends on the way" {
  var wind = Wind(0), sheet = Air()
  blow_between(edit wind, edit sheet, 0, 30)
  dried = wind.parcel_at(vec2(20.5, 20.5))
  before = sheet.collect(dried, air.thickest)
  blow_between(edit wind, edit sheet, 30, 32)
  expect wind.parcel_at(vec2(30.5, 20.5)) == dried
  expect 0 < sheet.fog[dried] < before / 2
}

test "the wind turns gradually, and by the shorter way" {
  var wind = Wind(3), sheet = Air()
  wind.wanted_angle = -3
  wind.blow(edit sheet, 1)
  expect wind.angle.is_near(3.05, 0.001)
  blow_between(edit wind, edit sheet, 1, 2)
  expect (wind.downwind - direction(-3)).length() < 0.001
}
