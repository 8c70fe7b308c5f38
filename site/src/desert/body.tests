import shading { vec2 }

const home = vec2(5, 5)
const crest = vec2(9, 5)

fn standing(water: Water) -> Body { Body { at: home, water, activity: :drinking } }

test "a beetle moves for a gain that exceeds the cost, and stays on a tie" {
  var body = standing(1000)
  body.consider(Offer { goal: crest, gain: 300, cost: 300 })
  expect body.activity is :drinking
  body.consider(Offer { goal: crest, gain: 301, cost: 300 })
  expect body.activity is :climbing(_)
}

test "a beetle doesn't begin a walk that it can't afford" {
  var body = standing(299)
  body.consider(Offer { goal: crest, gain: 9000, cost: 300 })
  expect body.activity is :drinking
}

test "a walk that turns out harder than it looked ends before it has cost its gain" {
  var body = standing(1000), air = Air()
  body.consider(Offer { goal: crest, gain: 300, cost: 50 })
  while body.stride(crest, 100, edit air) {}
  expect (body.water, air.vapor) == (800, 200)
}

test "a walker takes a new goal only for a gain that covers its whole walk" {
  var body = standing(1000), air = Air()
  body.consider(Offer { goal: crest, gain: 900, cost: 300 })
  _ = body.stride(vec2(6, 5), 100, edit air)
  body.consider(Offer { goal: vec2(6, 9), gain: 300, cost: 200 })
  expect body.activity == :climbing(Trip { goal: crest, gain: 900, spent: 100, left: home })
  body.consider(Offer { goal: vec2(6, 9), gain: 301, cost: 200 })
  expect body.activity == :climbing(Trip { goal: vec2(6, 9), gain: 301, spent: 100, left: home })
}

test "a beetle on its head can't walk or eat, and one that's eating can't drink" {
  var body = standing(1000), air = Air()
  air.weather(0, 100)
  body.start_feeding()
  has_walked = body.stride(crest, 1, edit air)
  has_eaten = body.swallow()
  expect not has_walked and not has_eaten

  body.forage()
  body.start_feeding()
  _ = body.swallow()
  body.drink(edit air, 0, 50)
  expect (body.water, body.food, air.fog[0]) == (1000, 1, 100)
}

test "a beetle that's nearly full leaves the rest in the fog" {
  var body = standing(most_water - 10), air = Air()
  air.weather(0, 100)
  body.drink(edit air, 0, 50)
  expect (body.water, air.fog[0]) == (most_water, 90)
}
