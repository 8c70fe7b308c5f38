// What the card says that a beetle has in mind.
import shading { Vec2, vec2 }
import ./desert/body { Body, Water }
import ./desert/crowd { Crowd }
import ./desert/dice { Dice }
import ./desert/fixtures { blow, foggy_ridge, lone_ridge }
import ./desert/stances { Outlook }

// Follows a lone beetle that wakes in the fog by a ridge, and shows it to `look` after each step.
fn follow(at: Vec2, water: Water, seed: u32, look: fn(Beetle)) {
  var habitat = foggy_ridge(seconds: 20, seed: seed), dice = Dice(seed)
  var beetle = Beetle(0, Body(at, water), edit dice)
  for _ in 0..600 {
    blow(edit habitat)
    beetle.act(edit habitat)
    look(beetle)
  }
}

test "a beetle that's too dry to climb isn't said to find the climb a bad bargain" {
  var thoughts = List<Text>()
  follow(vec2(50, 30), 0, 1, beetle => {
    if beetle.body.activity is :drinking and beetle.offers.any(offer => offer.gain > 10_000) {
      thoughts.push(thought(beetle))
    }
  })

  expect not thoughts.is_empty()
  expect thoughts.filter(words => not words.contains("hadn't the")).first() is none
}

test "a beetle that has just arrived doesn't show what it weighed before it set out" {
  var arrived: Beetle? = none
  follow(vec2(50, 30), 9000, 1, beetle => {
    if arrived is none and beetle.body.activity is :drinking { arrived = beetle }
  })

  expect arrived is some(beetle) and beetle.body.at.x > 55
  expect arrived?.offers.size == 0
}

// Everything that could truly be said of these offers, by a beetle that held this much water as it
// weighed them.
fn true_thoughts(offers: [body.Offer], water: Water) -> List<Text> {
  if offers.is_empty() { return ["It's looking around."] }
  if offers.all(offer => offer.gain <= 0) { return ["It sees nowhere better."] }
  offers.filter_map(offer => {
    (gain, cost) = (offer.gain.with_commas(), offer.cost.with_commas())
    if 0 < offer.gain <= offer.cost {
      return some("It passed up a gain of {gain} drops, as the walk would cost {cost}.")
    }

    if offer.gain <= offer.cost or offer.cost <= water { return none }
    "It passed up a gain of {gain} drops, as it hadn't the {cost} for the walk."
  })
}

test "all that Watch tells of a standing beetle is true of the place where it stands" (seed: u32) {
  set_time_limit(5m)
  var dice = Dice(seed), last_offers = List<body.Offer>(), water_then: Water = 0
  (sand, nobody) = (lone_ridge(), Crowd())
  follow(dice.near(vec2(60, 30), 20), dice.below(6000), seed, beetle => {
    if beetle.offers != last_offers {
      (last_offers, water_then) = (beetle.offers, beetle.body.water)
    }

    if beetle.body.activity is not :drinking { return }
    from_here = Outlook {
      id: 0,
      at: beetle.body.at,
      now: 0,
      until: 0,
      room: 0,
      sand,
      claims: nobody,
      downwind: vec2(1, 0),
    }

    expect beetle.offers.all(offer => offer.cost == from_here.cost_to(offer.goal))
    expect true_thoughts(beetle.offers, water_then).has(thought(beetle))
  })
}

// What the card says of a lone beetle by a ridge, a step after each time that it's sent.
fn answers(water: Water, spots: [Vec2]) -> List<Text?> {
  var habitat = foggy_ridge(seconds: 20), dice = Dice(1)
  var beetle = Beetle(0, Body(vec2(64, 30), water), edit dice)
  var said = List<Text?>()
  for spot in spots {
    beetle.send(spot)
    beetle.act(edit habitat)
    said.push(why_it_stayed(beetle))
  }

  said
}

test "the card gives an excuse only if the beetle didn't go, with the right figures" {
  (crest, flat) = (vec2(60, 30), vec2(90, 30))
  expect answers(9000, [crest, vec2(65, 30)])
    == [none, some("It kept its course, as it expected to gain no water there.")]
  expect answers(100, [crest]) == [some("It didn't go, as it hadn't the 1,622 drops for the walk.")]
  expect answers(body.most_water, [crest])
    == [some("It didn't go, as it had no room for more water.")]
  expect answers(9000, [flat])
    == [some("It didn't go, as it would gain 1,265 drops and spend 2,860 walking.")]
}
