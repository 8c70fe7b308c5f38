// Sending a beetle, on the first dunes.
import shading { vec2 }
import ./beetle { Beetle }
import ./day
import ./dice { Dice }
import ./dunes { Stroke }
import ./fixtures { beetle_at, beetle_in, free_crest, held_crest, lee_beetle }
import ./trial { Trial }
import ./world { World }

// The world as the page opens, and the id of the beetle in the lee.
fn with_lee_beetle() -> (World, Int) {
  first = World.at_opening(1)
  (first, beetle_at(first, lee_beetle).id)
}

fn is_walking_to(beetle: Beetle, spot: Vec2) -> Bool {
  beetle.body.activity is :climbing(trip) and trip.goal == spot
}

// Steps until a sent beetle's trip is over, and returns the seconds that took.
fn finish_trip(edit desert: World, id: Int) -> F32 {
  start = desert.time()
  desert.step()
  while beetle_in(desert, id).body.activity is :climbing(_) { desert.step() }
  desert.time() - start
}

fn stands_at(beetle: Beetle, spot: Vec2) -> Bool {
  beetle.body.activity is :drinking and (beetle.body.at - spot).length() < 0.01
}

test "a beetle in the lee goes to a free crest and is better off, even if first sent elsewhere" {
  set_time_limit(2m)
  (first, id) = with_lee_beetle()
  var sent = copy first, unsent = copy first
  if each(false, true) { sent.send(id, held_crest) }
  sent.send(id, free_crest)
  expect beetle_in(sent, id).body == beetle_in(first, id).body
  sent.step()
  expect is_walking_to(beetle_in(sent, id), free_crest)
  expect finish_trip(edit sent, id) < 3.9
  expect stands_at(beetle_in(sent, id), free_crest) and beetle_in(sent, id).errand is none

  while sent.time() < 26 { sent.step() }
  unsent.run_for(8)
  expect beetle_in(sent, id).body.water > 9000 and beetle_in(unsent, id).body.water == 8186
}

test "a beetle crosses the old crest to a new ridge" {
  set_time_limit(2m)
  (first, id) = with_lee_beetle()
  var desert = copy first
  desert.sculpt(Stroke { from: vec2(65, 14), to: vec2(64, 56), raises: true })
  desert.send(id, vec2(64.5, 38))
  expect finish_trip(edit desert, id) < 7 and stands_at(beetle_in(desert, id), vec2(64.5, 38))
}

test "a beetle doesn't go to a spot that's held, and the day goes on exactly as it would have" {
  set_time_limit(2m)
  (first, id) = with_lee_beetle()
  var desert = copy first
  desert.send(id, held_crest)
  desert.run_for(1)
  expect beetle_in(desert, id).errand is some(:refused(:taken, false))
  expect stands_at(beetle_in(desert, id), beetle_in(first, id).body.at)
  desert.run_for(111)
  expect desert.ledger.days[0].caught == 14_213_603
}

test "of two beetles that are sent to one spot at once, only one goes" {
  set_time_limit(2m)
  (first, id) = with_lee_beetle()
  other = first.beetles
      .filter(beetle => beetle.id != id and beetle.body.activity is :drinking)
      .filter(beetle => beetle.pose.flow < 200)
      .min_by(beetle => (beetle.body.at - free_crest).length())
    else panic("no other is short of fog")
  var desert = copy first
  for sent in [id, other.id] { desert.send(sent, free_crest) }
  desert.step()
  pair = [id, other.id].sorted().map(sent => beetle_in(desert, sent))
  expect is_walking_to(pair[0], free_crest) and pair[1].errand is some(:refused(:taken, false))
}

test "a spot beyond where beetles go means the nearest where they do" {
  (first, id) = with_lee_beetle()
  var desert = copy first
  desert.send(id, vec2(-30, 40))
  expect beetle_in(desert, id).errand == some(:to_weigh(vec2(2, 40)))
  desert.send(id, vec2(119, 90))
  expect beetle_in(desert, id).errand == some(:to_weigh(vec2(118, 73)))
}

test "sending a beetle changes my day, and not left alone's" {
  set_time_limit(5m)
  (first, id) = with_lee_beetle()
  var both = Trial(first)
  both.send(id, free_crest)
  for _ in 0..112 * day.steps_per_second { both.step() }
  entry = both.entries()[0]
  expect entry.alone.caught == 14_213_603 and entry.mine.caught != 14_213_603
}

test "a walker turns aside for another free crest, and keeps its course past a held one" {
  set_time_limit(2m)
  (first, id) = with_lee_beetle()
  var desert = copy first
  desert.send(id, free_crest)
  desert.run_for(1)
  desert.send(id, held_crest)
  desert.step()
  expect beetle_in(desert, id).errand is some(:refused(:taken, true))
  expect is_walking_to(beetle_in(desert, id), free_crest)

  other_crest = vec2(74, 34)
  desert.send(id, other_crest)
  expect finish_trip(edit desert, id) < 3 and stands_at(beetle_in(desert, id), other_crest)
}

// The water is counted here from stance to stance, without asking the trip.
test "however they're pestered, beetles answer at once, and never walk off their gain" {
  set_time_limit(5m)
  seed: u32 = each(1, 2, 3)
  var desert = World(seed), viewer = Dice(seed), walked = List.filled(400, 0)
  var turns = 0, refusals = 0
  for _ in 0..70 * day.steps_per_second {
    chosen = viewer.below(400)
    desert.send(chosen, viewer.near(desert.beetles[chosen].body.at, 12))
    before = copy desert.beetles
    desert.step()
    some(:to_weigh(spot)) = before[chosen].errand else panic("it was sent")
    if desert.beetles[chosen].errand is some(:refused(_, _)) {
      refusals += 1
    } else {
      expect is_walking_to(desert.beetles[chosen], spot)
      expect desert.beetles.count(
        other => other.stance() is some(at) and (at - spot).length() < 1.14
      ) == 1
      if before[chosen].body.activity is :climbing(_) { turns += 1 }
    }

    for id, beetle in desert.beetles {
      :climbing(trip) = beetle.body.activity else {
        walked[id] = 0
        continue
      }

      if before[id].body.activity is :climbing(_) {
        walked[id] += before[id].body.water - beetle.body.water
      }

      expect walked[id] < trip.gain
    }
  }

  expect turns > 10 and refusals > 100
}
