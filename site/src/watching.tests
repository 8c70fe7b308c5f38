// What the card says that a beetle has in mind.
import shading { vec2 }
import ./desert/body { Body, Water }
import ./desert/dice { Dice }
import ./desert/fixtures { lone_ridge }
import ./desert/wind { Wind }
import ./desert/world { World }

// Follows a lone beetle that wakes in the fog by a ridge, and shows it to `look` after each step.
fn follow(at: Vec2, water: Water, seed: u32, look: fn(Beetle)) {
  var empty = World.on(lone_ridge(), Wind(0), 0, seed), dice = Dice(seed)
  empty.run_for(20)
  var habitat = copy empty.habitat, beetle = Beetle(0, Body(at, water), edit dice)
  for _ in 0..600 {
    habitat.steps += 1
    habitat.wind.blow(edit habitat.air, habitat.steps)
    beetle.act(edit habitat)
    look(beetle)
  }
}

test "a beetle that's too dry to climb isn't said to find the climb a bad bargain" {
  var thoughts = List<Text>()
  follow(vec2(50, 30), 0, 1, beetle => {
    if beetle.body.activity is :drinking and beetle.offers.any(offer => offer.gain > 10_000) {
      thoughts.push(thought(beetle))
    }
  })

  expect not thoughts.is_empty()
  expect thoughts.filter(words => not words.contains("hadn't the")).first() is none
}

test "a beetle that has just arrived doesn't show what it weighed before it set out" {
  var arrived: Beetle? = none
  follow(vec2(50, 30), 9000, 1, beetle => {
    if arrived is none and beetle.body.activity is :drinking { arrived = beetle }
  })

  expect arrived is some(beetle) and beetle.body.at.x > 55
  expect arrived?.offers.size == 0
}
