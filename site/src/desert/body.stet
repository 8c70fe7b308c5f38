// A beetle's body: where it is, what it holds and what it's doing. Other modules choose what a
// beetle tries, but they can only act through these methods, which keep the rules.
import shading { Vec2 }
import ./air { Air, ParcelId }

pub const most_water = 72_000
pub const most_food = 24

const nightly_loss = 3000

pub type Water = Int where 0 <= it <= most_water
pub type Food = Int where 0 <= it <= most_food

// No stride is free.
pub type StrideCost = Int where 1 <= it <= most_water

// A stance that a beetle might move to. `gain` is how many more drops it expects to collect by
// going than by staying, and `cost` is how many it expects to spend on the way.
pub data Offer { goal: Vec2, gain: Int, cost: Size }

// A walk to a stance. However the way turns out, it never costs as much as it was expected to gain.
// `left` is the stance that it began from, if any. That and `spent` outlast a change of goal.
pub type Trip {
  pub readonly goal: Vec2,
  pub readonly gain: Int,
  pub readonly spent: Int,
  pub readonly left: Vec2?,
}
  claim 0 <= @spent < @gain

pub type Activity = buried | climbing(Trip) | drinking | foraging | feeding

pub type Body {
  pub readonly at: Vec2,
  pub readonly water: Water,
  pub readonly food: Food = 0,
  pub readonly activity: Activity = :buried,
}

pub fn Body.new(at: Vec2, water: Water) -> Body { Body { at, water } }

// ## Moving

// The drops that have gone on the trip that it's making.
pub fn Body.spent(self) -> Int {
  if @activity is :climbing(trip) { trip.spent } else { 0 }
}

pub fn Body.would_take(self, offer: Offer) -> Bool {
  offer.gain > @spent() + offer.cost and offer.cost <= @water
}

// Sets out for the offered stance, if that's worth the whole walk and the beetle can afford it.
pub fn Body.consider(edit self, offer: Offer) {
  spec so_far = if old @activity is :climbing(earlier) { earlier.spent } else { 0 }
  claim if offer.gain > so_far + offer.cost and offer.cost <= @water {
    @activity is :climbing(trip) and trip.gain == offer.gain and trip.spent == so_far
  } else {
    identical(self, old self)
  }

  if not @would_take(offer) { return }
  left: Vec2? = match @activity {
    :drinking => @at
    :climbing(trip) => trip.left
    else => none
  }

  @activity = :climbing(Trip { goal: offer.goal, gain: offer.gain, spent: @spent(), left })
}

// Takes one stride and pays for it. Returns false if the beetle isn't walking, can't pay, or is on
// a trip that would no longer be worth its cost.
pub fn Body.stride(edit self, to: Vec2, cost: StrideCost, edit air: Air) -> Bool {
  claim if result { @water == old @water - cost } else { identical(self, old self) }
  claim if old @activity is :climbing(before) {
    @activity is :climbing(after)
      and after.gain == before.gain
      and after.spent - before.spent == old @water - @water
  }

  if cost > @water { return false }
  match @activity {
    :climbing(trip) if cost < trip.gain - trip.spent => {
      @activity = :climbing(Trip { ..trip, spent: trip.spent + cost })
    }
    :foraging => {}
    else => return false
  }

  @at = to
  @lose_water(cost, edit air)
  true
}

pub fn Body.lose_water(edit self, drops: Size, edit air: Air) {
  lost = min(drops, @water)
  @water -= lost
  air.absorb(lost)
}

// ## Drinking

// Ends a trip in a headstand. There's no other way into a stance.
pub fn Body.stand(edit self) {
  if @activity is :climbing(_) { @activity = :drinking }
}

// Collects up to `caught` drops from a parcel of fog, if the beetle is standing on its head.
pub fn Body.drink(edit self, edit air: Air, parcel: ParcelId, caught: Size) {
  spec available = min(caught, old air.fog[parcel])
  claim @water - old @water == old air.fog[parcel] - air.fog[parcel]
  claim if @activity is :drinking {
    @water == min(old @water + available, most_water)
  } else {
    @water == old @water
  }

  if @activity is :drinking {
    @water += air.collect(parcel, min(caught, most_water - @water))
  }
}

// ## Feeding and resting

pub fn Body.forage(edit self) { @activity = :foraging }

pub fn Body.start_feeding(edit self) {
  if @activity is :foraging { @activity = :feeding }
}

// Swallows a bite of seed. Returns false if the beetle isn't feeding, or is full.
pub fn Body.swallow(edit self) -> Bool {
  claim result == (@activity is :feeding and old @food < most_food)
  claim @food == old @food + (if result { 1 } else { 0 })

  if @activity is not :feeding or @food == most_food { return false }
  @food += 1
  true
}

pub fn Body.bury(edit self) { @activity = :buried }

// Living through a day and a night uses up all of a beetle's food, and much of its water.
pub fn Body.pass_the_night(edit self, edit air: Air) {
  @food = 0
  @lose_water(@cost_of_the_night(), edit air)
}

pub fn Body.would_run_dry(self) -> Bool { @water <= @cost_of_the_night() }

fn Body.cost_of_the_night(self) -> Size { @water / 3 + nightly_loss }

// A young beetle's water all comes from its parent.
pub fn Body.bear_young(edit self) -> Body {
  share = @water / 3
  @water -= share
  Body(@at, share)
}
