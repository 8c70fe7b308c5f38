// The rules of one beetle's turn, as a comparison of the beetle before and after it. `Beetle.act`
// and `World.step` claim them.
import ./beetle { Beetle }
import ./body { Body, Offer, Trip }
import ./day
import ./habitat { Habitat }
import ./stances { Outlook }
import ./wind { Wind }

pub spec fn is_fair(was: Beetle, now: Beetle, time: F32) -> Bool {
  now.id == was.id
    and does_one_thing(was.body, now.body)
    and moves_only_by_walking(was.body, now.body)
    and sets_out_for_a_gain(was, now)
    and sets_out_in_time(was, now, time)
    and keeps_to_its_trip(was.body, now.body)
    and holds_its_stance(was, now, time)
}

// It gains water only on its head and food only at a seed, so it never gains both.
spec fn does_one_thing(was: Body, now: Body) -> Bool {
  (now.water <= was.water or now.food == was.food)
    and (now.water <= was.water or was.activity is :drinking)
    and (now.food == was.food or was.activity is :feeding)
}

// Nothing shifts it while it stands, no move is free, and it comes to a stance only by a trip.
spec fn moves_only_by_walking(was: Body, now: Body) -> Bool {
  has_walked = was.activity is :climbing(_) | :foraging and now.water < was.water
  (has_walked or identical(now.at, was.at))
    and (now.activity is not :drinking or was.activity is :drinking | :climbing(_))
}

// It starts a trip only for an offer that it has weighed, and whose gain exceeds its cost, by no
// more than it has room for.
pub spec fn sets_out_for_a_gain(was: Beetle, now: Beetle) -> Bool {
  if now.body.activity is :climbing(trip) and was.body.activity is not :climbing(_) {
    trip.spent == 0 and is_justified(trip, now.offers, body.most_water - now.body.water)
  } else {
    true
  }
}

spec fn is_justified(trip: Trip, offers: [Offer], room: Int) -> Bool {
  any offer in offers {
    identical(offer.goal, trip.goal)
      and offer.gain == trip.gain
      and 0 < offer.gain - offer.cost <= room
  }
}

// It never sets out for a place that it couldn't reach before it gives up on the fog.
pub spec fn sets_out_in_time(was: Beetle, now: Beetle, time: F32) -> Bool {
  :climbing(trip) = now.body.activity else return true
  was.body.activity is :climbing(_)
    or time + (trip.goal - now.body.at).length() / stances.walking_speed < gives_up_at(was)
}

spec fn gives_up_at(beetle: Beetle) -> F32 { day.fog_thins + beetle.patience / 4 }

// A trip's account has every drop that's spent on it. Its goal and its expected gain never change,
// and it ends in a stance.
spec fn keeps_to_its_trip(was: Body, now: Body) -> Bool {
  :climbing(earlier) = was.activity else return true
  :climbing(later) = now.activity else return now.activity is :drinking and now.water == was.water
  identical(later.goal, earlier.goal)
    and later.gain == earlier.gain
    and later.spent == earlier.spent + was.water - now.water
}

// A new trip's gain is what the beetle would catch by going, less what it would catch by staying,
// until it's full, its patience runs out or it gives up on the fog. That exceeds the cost of the
// walk, and the place is free. This is written apart from `weigh_stances`, so that one slip can't
// change both.
pub spec fn chooses_soundly(was: Beetle, now: Beetle, habitat: Habitat) -> Bool {
  :climbing(trip) = now.body.activity else return true
  if was.body.activity is :climbing(_) { return true }

  (at, time) = (now.body.at, habitat.time())
  until = min(time + was.patience, gives_up_at(was))
  room = body.most_water - now.body.water
  view = Outlook {
    id: was.id,
    at,
    now: time,
    until,
    room,
    sand: habitat.dunes,
    claims: habitat.claims,
    downwind: habitat.wind.downwind,
  }

  arrival = time + (trip.goal - at).length() / stances.walking_speed
  by_going = drops(view.flow_at(trip.goal) * day.fog_seconds(arrival, until))
  flow_here: F32 = if was.body.activity is :drinking { view.flow_at(at) } else { 0 }
  by_staying = drops(flow_here * day.fog_seconds(time, until))
  cost = view.cost_to(trip.goal)
  trip.gain == min(by_going, room + cost) - min(by_staying, room)
    and trip.gain > cost
    and view.is_free(trip.goal)
}

spec fn drops(amount: F32) -> Int { amount.to_int_clamped(0, 1_000_000) }

// It can't dodge the price of a move by giving up its stance first. Until it's full, or gives up
// on the thinning fog, it leaves a stance only by a trip.
spec fn holds_its_stance(was: Beetle, now: Beetle, time: F32) -> Bool {
  was.body.activity is not :drinking
    or now.body.activity is :drinking | :climbing(_)
    or now.body.water == body.most_water
    or time > gives_up_at(was)
}

// The drops that a parcel of fog should have lost to this turn: all that the beetle gained if the
// parcel is passing over it, and otherwise none.
pub spec fn drunk_from(parcel: Int, wind: Wind, was: Body, now: Body) -> Int {
  if parcel == wind.parcel_at(was.at) { max(now.water - was.water, 0) } else { 0 }
}
