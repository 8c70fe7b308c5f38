import shading { vec2 }
import ./fixtures { eastward, lone_ridge }

const crest = vec2(60, 30)
const ridge = lone_ridge()

fn outlook(at: Vec2, sand: Dunes, claims: Crowd, horizon: F32 = 20) -> Outlook {
  Outlook {
    id: 0,
    at,
    now: 10,
    until: 10 + horizon,
    room: 60_000,
    sand,
    claims,
    downwind: eastward,
  }
}

fn flow_beside(neighbor: Vec2, id: Int = 1) -> F32 {
  var claims = Crowd()
  claims.add(id, neighbor)
  outlook(crest, ridge, claims).flow_at(crest)
}

test "only a neighbor who is upwind shades a place" {
  alone = flow_beside(vec2(5, 5))
  expect flow_beside(crest - vec2(2, 0)) < alone / 2
  expect flow_beside(crest + vec2(2, 0)) == alone
  expect flow_beside(crest + vec2(0, 1.2)) == alone
  expect flow_beside(crest - vec2(2, 0), id: 0) == alone
}

test "a walk costs its length and its climb, even where it comes down again" {
  nobody = Crowd()
  from_the_foot = outlook(vec2(50, 30), ridge, nobody)
  expect from_the_foot.offer_for(vec2(40, 30), 0).cost == 1100

  // The grid blunts the crest to a height of 5.8125.
  expect from_the_foot.offer_for(vec2(70, 30), 0).cost == 2200 + 2442
}

test "the gain leaves out the time spent walking, and what staying would have brought" {
  nobody = Crowd()
  view = outlook(crest - vec2(0, 15), ridge, nobody)
  expect F32(view.offer_for(crest, 100).gain).is_near(view.flow_at(crest) * 15 - 2000, 1)
}

test "a patient beetle prefers the far open crest, and a hasty one the shaded crest nearby" {
  var claims = Crowd()
  claims.add(1, crest - vec2(1.5, 0))
  far = crest + vec2(0, 15)
  (horizon, choice) = each((F32(30), far), (F32(8), crest))
  view = outlook(crest + vec2(1, 0), ridge, claims, horizon)
  expect best_of([view.offer_for(crest, 0), view.offer_for(far, 0)])?.goal == choice
}

test "of two places that would both fill it, a beetle prefers the easier walk" {
  nobody = Crowd()
  view = Outlook { ..outlook(crest - vec2(1, 0), ridge, nobody), room: 2000 }
  (near, far) = (view.offer_for(crest, 0), view.offer_for(crest + vec2(0, 15), 0))
  expect (near.gain, far.gain) == (2000 + near.cost, 2000 + far.cost)
  expect best_of([near, far]) == near and best_of([far, near]) == near
}

test "a place that's taken is never offered" (seed: u32) {
  var claims = Crowd(), dice = Dice(seed)
  claims.add(1, crest)
  offers = outlook(crest - vec2(1, 0), ridge, claims).look_around(0, edit dice)
  expect offers.all(offer => (offer.goal - crest).length() > 1.14)
}
