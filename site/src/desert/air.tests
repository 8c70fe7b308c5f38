test "a parcel gives up what it has, and no more" {
  var air = Air()
  air.weather(7, 100)
  first = air.collect(7, 60)
  second = air.collect(7, 60)
  expect (first, second, air.fog[7]) == (60, 40, 0)
}

test "fog that thins is counted as vapor" {
  var air = Air()
  air.weather(7, 100)
  air.weather(7, 30)
  expect (air.arrived, air.fog.sum(), air.vapor) == (100, 30, 70)
}
