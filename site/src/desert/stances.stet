// How a beetle judges a place to stand: what it would catch there, and what the walk would cost.
import shading { Vec2, abs, exp, smoothstep }
import ./air
import ./body { Offer, Water }
import ./crowd { Crowd }
import ./day
import ./dice { Dice }
import ./dunes { Dunes }
import ./field
import ./wind

pub const walking_speed = 3.0
pub const elbow_room = 1.15

const drops_per_unit_walked = 110.0
const drops_per_unit_climbed = 420.0

// At each step, a beetle in the full wind catches this share of the parcel that's passing it.
const catch_per_step = 0.24

// A beetle's dry streak is this long before the fog has mostly mended.
const streak_length = 11.0

// A beetle can't foresee the billows, so it counts on fog of the usual thickness.
const usual_thickness = 0.65 * air.thickest

// The drops that a beetle catches from a parcel in one step, before rounding.
pub fn catch_from(thickness: air.Thickness, exposure: F32) -> F32 {
  F32(thickness) * exposure * catch_per_step
}

// The drops that it takes to walk a distance and rise by a height. Going down gives nothing back.
pub fn effort(distance: F32, rise: F32) -> F32 {
  distance * drops_per_unit_walked + max(rise, 0) * drops_per_unit_climbed
}

// What one beetle knows as it chooses. `claims` has the places where beetles stand, or are on their
// way to stand, and it plans for the time of day from `now` to `until`. `room` is how many more
// drops it can hold.
pub data Outlook {
  id: Int,
  at: Vec2,
  now: F32,
  until: F32,
  room: Water,
  sand: read Dunes,
  claims: read Crowd,
  downwind: Vec2,
}

// The drops that the beetle would expect each second at a place.
pub fn Outlook.flow_at(self, place: Vec2) -> F32 {
  steps_per_parcel = day.steps_per_second / wind.speed
  share = 1 - exp(@sand.exposure_at(place, @downwind) * -catch_per_step * F32(steps_per_parcel))
  share * usual_thickness * wind.speed * @unshaded_at(place)
}

// The share of the fog that gets past the beetles upwind of a place.
fn Outlook.unshaded_at(self, place: Vec2) -> F32 {
  var share: F32 = 1
  @claims.each_near(place - @downwind * (streak_length / 2), streak_length / 2 + 0.2, other => {
    if other.id == @id { return }
    (behind, aside) = ((place - other.at).dot(@downwind), abs((place - other.at).cross(@downwind)))
    if behind > 0 {
      share *= 1 - smoothstep(1.1, 0.2, aside) * (0.7 - behind / streak_length * 0.3)
    }
  })

  share
}

pub fn Outlook.is_free(self, place: Vec2) -> Bool {
  var is_free = true
  @claims.each_near(place, elbow_room, other => if other.id != @id { is_free = false })
  is_free
}

// The beetle collects nothing while it walks, and gives up what it would have caught by staying. It
// can catch only what it has room for, which the walk adds to.
pub fn Outlook.offer_for(self, goal: Vec2, flow_now: F32) -> Offer {
  claim result.gain <= 0 or @now + (goal - @at).length() / walking_speed < @until
  claim result.gain - result.cost <= @room

  cost = @cost_to(goal)
  by_going = min(@catch_after(@arrival_at(goal), @flow_at(goal)), @room + cost)
  by_staying = min(@catch_after(@now, flow_now), @room)
  Offer { goal, gain: by_going - by_staying, cost }
}

pub fn Outlook.arrival_at(self, goal: Vec2) -> F32 { @now + (goal - @at).length() / walking_speed }

// The drops that a stance with this flow would bring, from `start` to the end of the plan.
fn Outlook.catch_after(self, start: F32, flow: F32) -> Size {
  (flow * day.fog_seconds(start, @until)).to_int_clamped(0, 1_000_000)
}

// The drops that a straight walk would take, rounded up.
pub fn Outlook.cost_to(self, goal: Vec2) -> Size {
  distance = (goal - @at).length()
  legs = distance.ceil().to_int_clamped(1, field.width)
  var cost: F32 = 0, height = @sand.height_at(@at)
  for leg in 1..=legs {
    next_height = @sand.height_at(@at.mix(goal, F32(leg) / F32(legs)))
    cost += effort(distance / F32(legs), next_height - height)
    height = next_height
  }

  cost.ceil().to_int_clamped(0, 1_000_000)
}

// Weighs a few free places: some within a shuffle, and some on the skyline, both near and far.
pub fn Outlook.look_around(self, flow_now: F32, edit dice: Dice) -> List<Offer> {
  var places: List<Vec2> = [@at]
  for reach in [1, 2, 4] { places.push(dice.near(@at, F32(reach))) }
  for reach in [4, 7, 12, 24, 45] { places.push(@summit_toward(dice.heading(), reach)) }
  places.filter(place => @is_free(place)).map(place => @offer_for(place, flow_now))
}

fn Outlook.summit_toward(self, heading: Vec2, reach: Int) -> Vec2 {
  var summit = @at, highest: F32 = -1
  for half_units in 2..=reach * 2 {
    place = field.confine(@at + heading * (F32(half_units) / 2))
    height = @sand.height_at(place)
    if height > highest { (summit, highest) = (place, height) }
  }

  summit
}

// Every place that would fill a beetle leaves it as well off, so the easiest walk breaks a tie.
pub fn best_of(offers: [Offer]) -> Offer? {
  offers.max_by(offer => (offer.gain - offer.cost, -offer.cost))
}
