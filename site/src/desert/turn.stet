// The rules of one beetle's turn, as a comparison of the beetle before and after it. `Beetle.act`
// and `World.step` claim them.
import shading { Vec2 }
import ./beetle { Beetle }
import ./body { Body, Offer, Trip }
import ./day
import ./habitat { Habitat }
import ./stances { Outlook }
import ./wind { Wind }

pub spec fn is_fair(was: Beetle, now: Beetle, time: F32) -> Bool {
  now.id == was.id
    and does_one_thing(was.body, now.body)
    and moves_only_by_walking(was.body, now.body)
    and sets_out_for_a_gain(was, now)
    and sets_out_in_time(was, now, time)
    and keeps_to_its_trip(was, now)
    and holds_its_stance(was, now, time)
    and answers_at_once(was, now)
}

spec fn obeys(was: Beetle, now: Beetle) -> Bool {
  was.errand is some(:to_weigh(_)) and now.errand is some(:under_way)
}

// A walker has the goal that it had before, unless it has just obeyed the viewer.
spec fn walks_on(was: Beetle, now: Beetle) -> Bool {
  was.body.activity is :climbing(_) and not obeys(was, now)
}

spec fn spent_by(walker: Body) -> Int {
  if walker.activity is :climbing(trip) { trip.spent } else { 0 }
}

// It gains water only on its head and food only at a seed, so it never gains both.
spec fn does_one_thing(was: Body, now: Body) -> Bool {
  (now.water <= was.water or now.food == was.food)
    and (now.water <= was.water or was.activity is :drinking)
    and (now.food == was.food or was.activity is :feeding)
}

// Nothing shifts it while it stands, no move is free, and it comes to a stance only by a trip.
spec fn moves_only_by_walking(was: Body, now: Body) -> Bool {
  has_walked = was.activity is :climbing(_) | :foraging and now.water < was.water
  (has_walked or identical(now.at, was.at))
    and (now.activity is not :drinking or was.activity is :drinking | :climbing(_))
}

// It takes a goal only for an offer that it has weighed, and whose gain exceeds its cost and all
// that it has spent since it last stood. The gain exceeds the cost by no more than it has room for.
pub spec fn sets_out_for_a_gain(was: Beetle, now: Beetle) -> Bool {
  if now.body.activity is :climbing(trip) and not walks_on(was, now) {
    trip.spent == spent_by(was.body)
      and is_justified(trip, now.offers, body.most_water - now.body.water)
  } else {
    true
  }
}

spec fn is_justified(trip: Trip, offers: [Offer], room: Int) -> Bool {
  any offer in offers {
    identical(offer.goal, trip.goal)
      and offer.gain == trip.gain
      and trip.spent < offer.gain - offer.cost <= room
  }
}

// It never sets out for a place that it couldn't reach before it gives up on the fog.
pub spec fn sets_out_in_time(was: Beetle, now: Beetle, time: F32) -> Bool {
  :climbing(trip) = now.body.activity else return true
  walks_on(was, now)
    or time + (trip.goal - now.body.at).length() / stances.walking_speed < gives_up_at(was)
}

spec fn gives_up_at(beetle: Beetle) -> F32 { day.fog_thins + beetle.patience / 4 }

// A trip's account has every drop that's spent on it, and it remembers the stance that was left.
// Its goal and its expected gain change only if the beetle is sent elsewhere, and it ends in a
// stance.
pub spec fn keeps_to_its_trip(was: Beetle, now: Beetle) -> Bool {
  :climbing(earlier) = was.body.activity else return notes_what_it_left(was.body, now.body)
  :climbing(later) = now.body.activity
    else return now.body.activity is :drinking and now.body.water == was.body.water

  (obeys(was, now) or (identical(later.goal, earlier.goal) and later.gain == earlier.gain))
    and later.spent == earlier.spent + was.body.water - now.body.water
    and identical(later.left, earlier.left)
}

spec fn notes_what_it_left(was: Body, now: Body) -> Bool {
  :climbing(trip) = now.activity else return true
  identical(trip.left, if was.activity is :drinking { some(was.at) } else { none })
}

// In its first turn after it's sent, it either sets out for that very spot or has an excuse. At no
// other time does it take up an errand or refuse one, and one that's under way has a trip.
spec fn answers_at_once(was: Beetle, now: Beetle) -> Bool {
  match was.errand {
    some(:to_weigh(spot)) => now.errand is some(:refused(_, _))
      or (obeys(was, now) and now.body.activity is :climbing(trip) and identical(trip.goal, spot))
    some(:under_way) if was.body.activity is :climbing(_) => if now.body.activity is :climbing(_) {
      now.errand is some(:under_way)
    } else {
      now.errand is none or now.errand is some(:cut_short)
    }
    else => identical(now.errand, was.errand)
  }
}

// A new goal's gain is what the beetle would catch by going, less what it would catch by staying,
// until it's full, its patience runs out or it gives up on the fog. That exceeds the cost of the
// walk, and the place is free. This is written apart from `weigh_stances` and `heed`, so that one
// slip can't change both.
pub spec fn chooses_soundly(was: Beetle, now: Beetle, habitat: Habitat) -> Bool {
  :climbing(trip) = now.body.activity else return true
  if walks_on(was, now) { return true }

  view = outlook_of(was, now.body, habitat)
  trip.gain == gain_at(trip.goal, was.body, view)
    and trip.gain > spent_by(was.body) + view.cost_to(trip.goal)
    and view.is_free(trip.goal)
}

pub spec fn outlook_of(beetle: Beetle, state: Body, habitat: Habitat) -> Outlook {
  Outlook {
    id: beetle.id,
    at: state.at,
    now: habitat.time(),
    until: min(habitat.time() + beetle.patience, gives_up_at(beetle)),
    room: body.most_water - state.water,
    sand: habitat.dunes,
    claims: habitat.claims,
    downwind: habitat.wind.downwind,
  }
}

spec fn arrival_at(goal: Vec2, view: Outlook) -> F32 {
  view.now + (goal - view.at).length() / stances.walking_speed
}

// For a walker, staying is the better of the place that it has reached and the stance that it left.
pub spec fn gain_at(goal: Vec2, was: Body, view: Outlook) -> Int {
  flow_here: F32 = match was.activity {
    :drinking => view.flow_at(view.at)
    :climbing(trip) => max(view.flow_at(view.at), view.flow_at(trip.left else view.at))
    else => 0
  }

  by_going = drops(view.flow_at(goal) * day.fog_seconds(arrival_at(goal, view), view.until))
  by_staying = drops(flow_here * day.fog_seconds(view.now, view.until))
  min(by_going, view.room + view.cost_to(goal)) - min(by_staying, view.room)
}

// A sent beetle refuses only a spot that's taken, isn't worth the whole walk or costs more than it
// holds, and its excuse is true.
pub spec fn refuses_honestly(was: Beetle, now: Beetle, habitat: Habitat) -> Bool {
  some(:to_weigh(spot)) = was.errand else return true
  some(:refused(excuse, was_walking)) = now.errand else return true

  view = outlook_of(was, was.body, habitat)
  (gain, cost) = (gain_at(spot, was.body, view), view.cost_to(spot))
  whole_cost = spent_by(was.body) + cost
  is_true = match excuse {
    :taken => not view.is_free(spot)
    :too_late => arrival_at(spot, view) >= gives_up_at(was)
    :full => was.body.water == body.most_water
    :too_far => arrival_at(spot, view) >= view.until
    :no_gain => gain <= 0
    :too_dear(said_gain, said_cost) => said_gain == gain <= whole_cost == said_cost
    :too_dry(said_cost) => said_cost == cost > was.body.water
  }

  is_true
    and was_walking == (was.body.activity is :climbing(_))
    and (not view.is_free(spot) or gain <= whole_cost or cost > was.body.water)
}

spec fn drops(amount: F32) -> Int { amount.to_int_clamped(0, 1_000_000) }

// It can't dodge the price of a move by giving up its stance first. Until it's full, or gives up
// on the thinning fog, it leaves a stance only by a trip.
spec fn holds_its_stance(was: Beetle, now: Beetle, time: F32) -> Bool {
  was.body.activity is not :drinking
    or now.body.activity is :drinking | :climbing(_)
    or now.body.water == body.most_water
    or time > gives_up_at(was)
}

// The drops that a parcel of fog should have lost to this turn: all that the beetle gained if the
// parcel is passing over it, and otherwise none.
pub spec fn drunk_from(parcel: Int, wind: Wind, was: Body, now: Body) -> Int {
  if parcel == wind.parcel_at(was.at) { max(now.water - was.water, 0) } else { 0 }
}
