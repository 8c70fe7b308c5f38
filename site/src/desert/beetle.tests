import shading { abs, vec2 }
import ./body { Trip }
import ./fixtures { blow, foggy_ridge, lone_ridge, plain }

const crest = vec2(60, 30.5)

fn run(edit beetles: List<Beetle>, edit habitat: Habitat, seconds: Int) {
  for _ in 0..seconds * day.steps_per_second { step(edit beetles, edit habitat) }
}

fn step(edit beetles: List<Beetle>, edit habitat: Habitat) {
  blow(edit habitat)
  for edit beetle in beetles { beetle.act(edit habitat) }
}

// A beetle that holds this stance, and won't reconsider it for a long time.
fn standing(id: Int, at: Vec2, edit habitat: Habitat, water: body.Water = 5000) -> Beetle {
  var beetle = Beetle(id, Body(at, water), edit habitat.dice)
  beetle.body.consider(Offer { goal: at, gain: 1, cost: 0 })
  beetle.body.stand()
  habitat.claims.add(id, at)
  Beetle { ..beetle, patience: 20, seconds_to_next_thought: 1000 }
}

fn catch_on_the_crest(neighbor: Vec2) -> Int {
  var habitat = foggy_ridge()
  var pair: List<Beetle> = [standing(0, crest, edit habitat), standing(1, neighbor, edit habitat)]
  run(edit pair, edit habitat, 5)
  pair[0].body.water - 5000
}

test "a beetle dries the air for one behind it, and not for one beside or ahead of it" {
  alone = catch_on_the_crest(vec2(5, 5))
  expect alone > 4000
  expect catch_on_the_crest(crest - vec2(1.2, 0)) < alone * 3 / 4
  expect catch_on_the_crest(crest + vec2(0, 1.2)) == alone
  expect catch_on_the_crest(crest + vec2(1.2, 0)) == alone
}

test "a beetle on an open crest stays, and one in the lee climbs" {
  var habitat = foggy_ridge()
  var pair: List<Beetle> = [
    standing(0, crest, edit habitat),
    standing(1, vec2(64, 50), edit habitat),
  ]
  for edit beetle in pair { beetle.seconds_to_next_thought = 0 }
  run(edit pair, edit habitat, 10)
  expect pair[0].body.at == crest and pair[0].pose.facing().x < -0.99
  expect abs(pair[1].body.at.x - 60) < 1
}

test "a beetle's forecasts are close to what it really spends and collects" {
  var habitat = foggy_ridge()
  var alone: List<Beetle> = [standing(0, vec2(50, 25), edit habitat)]
  outlook = Outlook {
    id: 0,
    at: vec2(50, 25),
    now: 30,
    until: 50,
    room: 60_000,
    sand: habitat.dunes,
    claims: habitat.claims,
    downwind: vec2(1, 0),
  }

  offer = outlook.offer_for(crest, 0)
  alone[0].body.consider(offer)
  while alone[0].body.activity is :climbing(_) { alone[0].act(edit habitat) }
  on_arrival = alone[0].body.water
  expect abs(F32(5000 - on_arrival) / F32(offer.cost) - 1) < 0.03

  // The walk took about four of its twenty seconds.
  run(edit alone, edit habitat, 16)
  expect abs(F32(alone[0].body.water - on_arrival) / F32(offer.gain) - 1) < 0.4
}

// The trip that a beetle begins if it's given many chances to think, with no time passing.
fn trip_chosen(take beetle: Beetle, take habitat: Habitat) -> Trip? {
  for _ in 0..200 {
    beetle.think(edit habitat)
    if beetle.body.activity is :climbing(trip) { return trip }
  }

  none
}

test "a beetle plans until its patience runs out or it gives up, and allows for thinning fog" {
  var habitat = Habitat { ..foggy_ridge(), dunes: plain() }
  waking = Beetle { ..Beetle(0, Body(crest, 5000), edit habitat.dice), patience: 20 }

  // A plain gives 1625 × (1 − e^−0.0504) = 79.87 drops a second. The beetle gives up at 57 seconds,
  // and its last five are worth 4.313 of full fog, of which the very last is worth 0.683.
  (time, gain) = each((30, 1597), (44, 983), (50, 504), (56, 54))
  habitat.steps = time * day.steps_per_second
  expect trip_chosen(waking, habitat)?.gain == gain
}

test "a beetle doesn't leave its stance for one that's no better" {
  var habitat = Habitat { ..foggy_ridge(), dunes: each(lone_ridge(), plain()) }
  beetle = Beetle { ..standing(0, crest, edit habitat), patience: each(12, 36) }
  expect trip_chosen(beetle, habitat) is none
}

test "a far ridge that's worth the walk early on isn't when the fog is about to end" {
  var habitat = foggy_ridge()
  beetle = Beetle { ..standing(0, vec2(38, 30), edit habitat), patience: 36 }
  expect trip_chosen(beetle, habitat) is some(trip) and trip.goal.x > 55

  // The walk would take longer than the five seconds until it gives up.
  habitat.steps = 56 * day.steps_per_second
  expect trip_chosen(beetle, habitat) is none
}

test "a walk that a beetle chooses really leaves it with more water than staying would" {
  var habitat = foggy_ridge()
  beetle = standing(0, vec2(each(40, 52, 57, 59, 62, 70), each(15, 55)), edit habitat)
  var staying: List<Beetle> = [beetle], going: List<Beetle> = [beetle]
  var elsewhere = copy habitat
  while going[0].body.activity is :drinking { going[0].think(edit habitat) }
  run(edit going, edit habitat, 20)
  run(edit staying, edit elsewhere, 20)
  expect going[0].body.water > staying[0].body.water
}

// What a beetle holds when the fog has gone, if it looks around now and if it doesn't.
fn water_by_choosing_and_by_staying(take beetle: Beetle, take habitat: Habitat) -> (Int, Int) {
  var staying: List<Beetle> = [beetle], choosing: List<Beetle> = [beetle]
  var elsewhere = copy habitat
  for _ in 0..200 {
    if choosing[0].body.activity is :drinking { choosing[0].think(edit habitat) }
  }

  (choosing[0].seconds_to_next_thought, staying[0].seconds_to_next_thought) = (1.5, 1.5)
  (water_on_giving_up(choosing, habitat), water_on_giving_up(staying, elsewhere))
}

fn water_on_giving_up(take alone: List<Beetle>, take habitat: Habitat) -> Int {
  while alone[0].body.activity is :drinking | :climbing(_) { step(edit alone, edit habitat) }
  alone[0].body.water
}

test "a beetle that's about to give up on the fog doesn't waste water on a last climb" {
  var habitat = foggy_ridge(seconds: 54)
  beetle = Beetle { ..standing(0, vec2(50, 30), edit habitat), patience: 12 }
  (by_choosing, by_staying) = water_by_choosing_and_by_staying(beetle, habitat)
  expect by_choosing >= by_staying
}

test "a beetle that's nearly full doesn't climb for water that it couldn't hold" {
  var habitat = foggy_ridge()
  beetle = standing(0, vec2(50, 30), edit habitat, water: body.most_water - 200)
  expect trip_chosen(beetle, habitat) is none
}

// It lives as it likes once it has set out. Its forecast is for thinner fog than the average, so
// only a thin billow leaves it a little short, or the rounding of each step's catch to whole drops.
test "a lone beetle really collects what it expects to, at any time of the morning" (seed: u32) {
  set_time_limit(5m)
  var dice = Dice(seed)
  var habitat = foggy_ridge(seconds: 30 + dice.below(32))
  body = Body(dice.near(crest, 25), 9000)
  var alone: List<Beetle> = [Beetle(0, body, edit dice)], collected = 0, steps = 0
  alone[0].think(edit habitat)
  :climbing(trip) = alone[0].body.activity else return
  while alone[0].body.activity is :drinking | :climbing(_) {
    had = alone[0].body.water
    step(edit alone, edit habitat)
    collected += max(alone[0].body.water - had, 0)
    if alone[0].body.activity is :drinking { steps += 1 }
  }

  expect collected + steps / 2 >= trip.gain * 9 / 10
}

test "a beetle with no water left can still drink where it is" {
  var habitat = foggy_ridge()
  var alone: List<Beetle> = [Beetle(0, Body(vec2(30, 30), 0), edit habitat.dice)]
  run(edit alone, edit habitat, 5)
  expect alone[0].body.water > 0
}

test "each bite that a beetle swallows comes off its seed" {
  var habitat = foggy_ridge()
  var beetle = Beetle(0, Body(habitat.meadow.seeds[3].at, 5000), edit habitat.dice)
  beetle.seed = 3
  beetle.body.forage()
  beetle.approach_seed(edit habitat)
  while beetle.body.activity is :feeding { beetle.nibble(edit habitat) }
  expect (beetle.body.food, habitat.meadow.seeds[3].bites, beetle.body.water) == (8, 0, 5000)
}

test "beetles that choose in the same step choose different places" {
  var habitat = Habitat { ..foggy_ridge(), dice: Dice(each(1, 2, 3, 4)) }, goals = List<Vec2>()
  for id in 0..30 {
    var beetle = Beetle(id, Body(crest - vec2(3, 0), 5000), edit habitat.dice)
    beetle.think(edit habitat)
    if beetle.body.activity is :climbing(trip) {
      expect goals.all(goal => (goal - trip.goal).length() > 1.14)
      goals.push(trip.goal)
    }
  }

  expect goals.size >= 8
}

// The places that a beetle passes on its way due east over a plain, from (20, 30) to (30, 30).
fn path_past(bystanders: [Vec2]) -> List<Vec2> {
  var habitat = Habitat { ..foggy_ridge(), dunes: plain() }, path = List<Vec2>()
  for index, at in bystanders { habitat.bodies.add(index + 1, at) }
  var walker = Beetle(0, Body(vec2(20, 30), 5000), edit habitat.dice)
  walker.body.consider(Offer { goal: vec2(30, 30), gain: 5000, cost: 1100 })
  while walker.body.activity is :climbing(_) {
    walker.act(edit habitat)
    path.push(walker.body.at)
  }

  expect (walker.body.at - vec2(30, 30)).length() < 0.01
  path
}

test "a walker swerves around a beetle in its way, and goes straight past one that isn't" {
  side = each(F32(1), -1)
  in_the_way = vec2(25, 30 + side * 0.2)
  expect path_past([in_the_way]).all(at => (at - in_the_way).length() > 0.6)
  expect path_past([vec2(25, 30 + side * 1.2)]).all(at => at.y == 30)
}

test "a walker gets through a whole row that's across its way" {
  path = path_past(List.filled_by(40, k => vec2(25, 20 + F32(k) / 2)))
  expect path.size < 200
}

test "a beetle leaves a seed to one that's already at it" {
  var habitat = foggy_ridge()
  at = habitat.meadow.seeds[3].at
  var beetle = Beetle { ..Beetle(0, Body(at, 5000), edit habitat.dice), seed: 3 }
  beetle.body.forage()
  habitat.bodies.add(1, at + vec2(0.5, 0))
  beetle.approach_seed(edit habitat)
  expect beetle.body.activity is :foraging and beetle.seed is none
}

// ## Being sent

fn after_sending(take beetle: Beetle, spot: Vec2, take habitat: Habitat) -> Beetle {
  beetle.send(spot)
  beetle.act(edit habitat)
  beetle
}

test "a sent beetle leaves its stance, its burrow, its search or its seed" {
  var habitat = foggy_ridge()
  var beetle = Beetle { ..standing(0, vec2(64, 30.5), edit habitat), seed: 3 }
  doing = each(0..4)
  if doing == 1 { beetle.body.bury() }
  if doing >= 2 { beetle.body.forage() }
  if doing == 3 { beetle.body.start_feeding() }
  sent = after_sending(beetle, crest, habitat)
  expect sent.body.activity is :climbing(trip) and trip.goal == crest
  expect sent.errand is some(:under_way)
}

fn excuse_for(at: Vec2, spot: Vec2, water: body.Water = 5000, time: Int = 30) -> Excuse? {
  var habitat = Habitat { ..foggy_ridge(), steps: time * day.steps_per_second }
  _ = standing(1, vec2(60, 40), edit habitat)
  sent = after_sending(standing(0, at, edit habitat, water: water), spot, habitat)
  some(:refused(excuse, false)) = sent.errand else return none
  expect sent.body.activity is :drinking and sent.body.at == at
  excuse
}

test "a beetle that doesn't go has the right excuse" {
  set_time_limit(2m)
  lee = vec2(64, 30.5)
  expect excuse_for(lee, vec2(60, 39)) is some(:taken) and excuse_for(lee, vec2(60, 38.8)) is none
  expect excuse_for(lee, crest, time: 56) is some(:too_late)
  expect excuse_for(lee, crest, time: 90) is some(:too_late)
  expect excuse_for(lee, crest, water: body.most_water) is some(:full)
  expect excuse_for(vec2(118, 2), crest) is some(:too_far)
  expect excuse_for(crest, lee) is some(:no_gain) and excuse_for(crest, crest) is some(:no_gain)

  // The walk is 4 units long and rises by 2.8125 to the crest's blunt top, so it costs 440 + 1,182.
  expect excuse_for(lee, crest, time: 54) is some(:too_dear(1..=1622, 1622))
  expect excuse_for(lee, crest, water: 1621) is some(:too_dry(1622))
  expect excuse_for(lee, crest, water: 1622) is none
}

test "a sent beetle whose gain is slight halts short of the spot if the way gets harder" {
  var habitat = Habitat { ..foggy_ridge(), steps: 53 * day.steps_per_second }
  var beetle = standing(0, vec2(64, 30.5), edit habitat)
  beetle.send(crest)
  beetle.act(edit habitat)
  is_harder = each(false, true)
  if is_harder { habitat.dunes = Dunes.shaped(at => (70 - at.x) * 3) }
  while beetle.body.activity is :climbing(_) { beetle.act(edit habitat) }
  expect (beetle.body.at.x > 61) == is_harder
  expect beetle.errand == (if is_harder { some(:cut_short) } else { none })
}

test "a walker can't be led in stages to a stance that's worse than the one it left" {
  var habitat = foggy_ridge()
  (hillside, foot) = (vec2(55, 30.5), vec2(50, 30.5))
  var walker = standing(0, crest, edit habitat)
  walker.body.consider(Offer { goal: foot, gain: 9000, cost: 1100 })
  while walker.body.at.x > 51 { walker.act(edit habitat) }
  expect after_sending(walker, hillside, habitat).errand is some(:refused(:no_gain, true))

  // One that had stood at the foot would go.
  local = standing(0, walker.body.at, edit habitat)
  expect after_sending(local, hillside, habitat).errand is some(:under_way)
}
