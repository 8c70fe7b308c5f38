import shading { abs, vec2 }
import ./fixtures { lone_ridge }
import ./meadow { Meadow }
import ./wind { Wind }

const crest = vec2(60, 30.5)

// A lone ridge in a west wind, half a minute after midnight.
fn foggy_ridge() -> Habitat {
  var dice = Dice(1)
  meadow = Meadow(lone_ridge(), edit dice)
  var habitat = Habitat { dunes: lone_ridge(), wind: Wind(0), air: Air(), meadow, dice }
  var nobody = List<Beetle>()
  run(edit nobody, edit habitat, 30)
  habitat
}

fn run(edit beetles: List<Beetle>, edit habitat: Habitat, seconds: Int) {
  for _ in 0..seconds * day.steps_per_second {
    habitat.steps += 1
    habitat.wind.blow(edit habitat.air, habitat.steps)
    for edit beetle in beetles { beetle.act(edit habitat) }
  }
}

// A beetle that holds this stance, and won't reconsider it for a long time.
fn standing(id: Int, at: Vec2, edit habitat: Habitat) -> Beetle {
  var beetle = Beetle(id, Body(at, 5000), edit habitat.dice)
  beetle.body.consider(Offer { goal: at, gain: 1, cost: 0 })
  beetle.body.stand()
  habitat.claims.add(id, at)
  Beetle { ..beetle, patience: 20, seconds_to_next_thought: 1000 }
}

fn catch_on_the_crest(neighbor: Vec2) -> Int {
  var habitat = foggy_ridge()
  var pair: List<Beetle> = [standing(0, crest, edit habitat), standing(1, neighbor, edit habitat)]
  run(edit pair, edit habitat, 5)
  pair[0].body.water - 5000
}

test "a beetle dries the air for one behind it, and not for one beside or ahead of it" {
  alone = catch_on_the_crest(vec2(5, 5))
  expect alone > 4000
  expect catch_on_the_crest(crest - vec2(1.2, 0)) < alone * 3 / 4
  expect catch_on_the_crest(crest + vec2(0, 1.2)) == alone
  expect catch_on_the_crest(crest + vec2(1.2, 0)) == alone
}

test "a beetle on an open crest stays, and one in the lee climbs" {
  var habitat = foggy_ridge()
  var pair: List<Beetle> = [
    standing(0, crest, edit habitat),
    standing(1, vec2(64, 50), edit habitat),
  ]
  for edit beetle in pair { beetle.seconds_to_next_thought = 0 }
  run(edit pair, edit habitat, 10)
  expect pair[0].body.at == crest and pair[0].pose.facing().x < -0.99
  expect abs(pair[1].body.at.x - 60) < 1
}

test "a beetle's forecasts are close to what it really spends and collects" {
  var habitat = foggy_ridge()
  var alone: List<Beetle> = [standing(0, vec2(50, 25), edit habitat)]
  outlook = Outlook {
    id: 0,
    at: vec2(50, 25),
    horizon: 20,
    sand: habitat.dunes,
    claims: habitat.claims,
    downwind: vec2(1, 0),
  }

  offer = outlook.offer_for(crest, 0)
  alone[0].body.consider(offer)
  while alone[0].body.activity is :climbing(_) { alone[0].act(edit habitat) }
  on_arrival = alone[0].body.water
  expect abs(F32(5000 - on_arrival) / F32(offer.cost) - 1) < 0.03

  // The walk took about four of its twenty seconds.
  run(edit alone, edit habitat, 16)
  expect abs(F32(alone[0].body.water - on_arrival) / F32(offer.gain) - 1) < 0.4
}

test "a beetle with no water left can still drink where it is" {
  var habitat = foggy_ridge()
  var alone: List<Beetle> = [Beetle(0, Body(vec2(30, 30), 0), edit habitat.dice)]
  run(edit alone, edit habitat, 5)
  expect alone[0].body.water > 0
}

test "each bite that a beetle swallows comes off its seed" {
  var habitat = foggy_ridge()
  var beetle = Beetle(0, Body(habitat.meadow.seeds[3].at, 5000), edit habitat.dice)
  beetle.seed = 3
  beetle.body.forage()
  beetle.approach_seed(edit habitat)
  while beetle.body.activity is :feeding { beetle.nibble(edit habitat) }
  expect (beetle.body.food, habitat.meadow.seeds[3].bites, beetle.body.water) == (8, 0, 5000)
}
