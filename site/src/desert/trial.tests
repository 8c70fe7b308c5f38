import math { pi }
import shading { Vec2, vec2 }
import ./day
import ./verdict { judge }

fn Trial.run_to_midnight(edit self) {
  @step()
  while @mine.time() > 0 { @step() }
}

fn Trial.raise(edit self, from: Vec2, to: Vec2) { @sculpt(Stroke { from, to, raises: true }) }

fn aim_of(desert: World) -> F32 { desert.habitat.wind.wanted_angle }

test "a north wind halves the catch, and left alone goes on as an untouched page does" {
  set_time_limit(12m)
  var turned = Trial(World.at_opening(1)), untouched = Trial(World.at_opening(1))
  turned.turn_wind(pi / 2)
  for _ in 0..3 {
    turned.run_to_midnight()
    untouched.run_to_midnight()
    expect (aim_of(turned.mine) - aim_of(untouched.mine)).is_near(pi / 2 - 0.2, 1e-5)
  }

  first = turned.entries()[0]
  expect judge(first.mine.caught, first.alone.caught) is some(:less(40..=55))
  expect (first.alone.caught, first.alone.beetles_left()) == (14_213_603, 452)
  expect turned.entries().map(entry => entry.alone) == untouched.mine.ledger.days
  expect untouched.entries().map(entry => entry.alone) == untouched.mine.ledger.days
}

test "a ridge that's raised at noon does nothing for that day, and helps on the next three" {
  set_time_limit(12m)
  var trial = Trial(World.at_opening(1))
  while day.clock(trial.mine.time()) != "12:00" { trial.step() }
  trial.raise(vec2(65, 14), vec2(64, 56))
  for _ in 0..4 { trial.run_to_midnight() }

  (first, later) = (trial.entries()[0], trial.entries()[1..])
  expect first.mine.caught == 14_213_603
  expect judge(first.mine.caught, first.alone.caught) is some(:same)
  expect later.sum(entry => entry.mine.caught) > later.sum(entry => entry.alone.caught)
}

test "one tap of Ridge changes no later wind, and no catch by more than a tenth" {
  set_time_limit(12m)
  var tapped = Trial(World.at_opening(1)), untouched = Trial(World.at_opening(1))
  tapped.raise(vec2(60, 37), vec2(60, 37))
  for _ in 0..10 {
    tapped.run_to_midnight()
    untouched.run_to_midnight()
    expect tapped.mine.habitat.wind == untouched.mine.habitat.wind
  }

  expect tapped.entries().size == 10
  for entry in tapped.entries() {
    expect (entry.mine.caught - entry.alone.caught).abs() * 10 <= entry.alone.caught
  }
}
