// The rules of one beetle's turn, as a comparison of the beetle before and after it. Both
// `Beetle.act` and `World.step` are proved to keep them.
import ./beetle { Beetle }
import ./body { Body, Offer, Trip }
import ./wind { Wind }

pub spec fn is_fair(was: Beetle, now: Beetle) -> Bool {
  now.id == was.id
    and does_one_thing(was.body, now.body)
    and moves_only_by_walking(was.body, now.body)
    and sets_out_for_a_gain(was, now)
    and keeps_to_its_trip(was.body, now.body)
}

// It gains water only on its head and food only at a seed, so it never gains both.
pub spec fn does_one_thing(was: Body, now: Body) -> Bool {
  (now.water <= was.water or now.food == was.food)
    and (now.water <= was.water or was.activity is :drinking)
    and (now.food == was.food or was.activity is :feeding)
}

// Nothing shifts it while it stands, no move is free, and it comes to a stance only by a trip.
pub spec fn moves_only_by_walking(was: Body, now: Body) -> Bool {
  has_walked = was.activity is :climbing(_) | :foraging and now.water < was.water
  (has_walked or identical(now.at, was.at))
    and (now.activity is not :drinking or was.activity is :drinking | :climbing(_))
}

// It starts a trip only for an offer that it has weighed, and whose gain exceeds its cost.
pub spec fn sets_out_for_a_gain(was: Beetle, now: Beetle) -> Bool {
  if now.body.activity is :climbing(trip) and was.body.activity is not :climbing(_) {
    trip.spent == 0 and is_justified(trip, now.offers)
  } else {
    true
  }
}

pub spec fn is_justified(trip: Trip, offers: [Offer]) -> Bool {
  any offer in offers {
    identical(offer.goal, trip.goal) and offer.gain == trip.gain and offer.gain > offer.cost
  }
}

// A trip's account has every drop that's spent on it. Its goal and its expected gain never change,
// and it ends in a stance.
pub spec fn keeps_to_its_trip(was: Body, now: Body) -> Bool {
  :climbing(earlier) = was.activity else return true
  :climbing(later) = now.activity else return now.activity is :drinking and now.water == was.water
  identical(later.goal, earlier.goal)
    and later.gain == earlier.gain
    and later.spent == earlier.spent + was.water - now.water
}

// The drops that a parcel of fog should have lost to this turn: all that the beetle gained if the
// parcel is passing over it, and otherwise none.
pub spec fn drunk_from(parcel: Int, wind: Wind, was: Body, now: Body) -> Int {
  if parcel == wind.parcel_at(was.at) { max(now.water - was.water, 0) } else { 0 }
}
