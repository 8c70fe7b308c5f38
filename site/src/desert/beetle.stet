// What a beetle does from one step to the next.
import math { tau }
import shading { Vec2, direction, saturate, sin }
import ./air { Air }
import ./body { Body, Offer }
import ./crowd { Crowd }
import ./day { step_seconds }
import ./dice { Dice }
import ./dunes { Dunes }
import ./errand { Errand, Excuse }
import ./field
import ./habitat { Habitat }
import ./pose { Pose }
import ./stances { Outlook }
import ./streak { Streak }
import ./turn

const stride_length = stances.walking_speed * step_seconds
const noticeable_fog = 30
const reach = 0.8

// A trip that halts this near to the viewer's spot has brought the beetle to it.
const near_enough = 0.5

const bites_per_second = 0.65

// A beetle that holds more than this doesn't get up for the fog.
const thirsty_below = body.most_water * 3 / 4

// One that holds less than this stays in the sand by day, since it couldn't walk far.
const parched_below = 500

type Patience = F32 where it >= 0

// `patience` is how many seconds it expects to keep a stance, so a patient beetle will walk farther
// for a good one. `offers` are the stances that it last weighed, and `seed` is the one it's after.
// Other modules can't work its body, or make up an offer for it.
pub type Beetle {
  pub readonly id: Int,
  pub readonly body: Body,
  pub readonly pose: Pose,
  pub readonly patience: Patience,
  seconds_to_next_thought: F32,
  pub readonly offers: List<Offer> = [],
  seed: Int? = none,
  pub readonly streak: Streak = Streak(),
  pub readonly errand: Errand? = none,
}

pub fn Beetle.new(id: Int, take body: Body, edit dice: Dice) -> Beetle {
  Beetle {
    id,
    body,
    pose: Pose { angle: dice.between(0, tau) },
    patience: dice.between(12, 36),
    seconds_to_next_thought: dice.between(0, 2),
  }
}

pub fn Beetle.act(edit self, edit habitat: Habitat) {
  spec had = old @body.water

  // The fog loses exactly the drops that the beetle gains, and what it spends becomes vapor.
  claim habitat.air.fog.sum() == old habitat.air.fog.sum() - max(@body.water - had, 0)
  claim habitat.air.missing() == old habitat.air.missing() + @body.water - had

  // It takes them from the parcel that's passing over it, and from no other.
  claim every parcel in 0..air.parcel_count {
    (old habitat.air.fog)[parcel] - habitat.air.fog[parcel]
      == turn.drunk_from(parcel, habitat.wind, old @body, @body)
  }

  // It spends water only by walking.
  claim @body.water >= had or old @body.activity is :climbing(_) | :foraging

  claim turn.is_fair(old self, self, habitat.time())
  claim turn.chooses_soundly(old self, self, old habitat)
  claim turn.refuses_honestly(old self, self, old habitat)

  before = @body
  if @errand is some(:to_weigh(spot)) and @heed(spot, edit habitat) {
    @pose.follow(before, @body, habitat.wind.angle)
    prove turn.chooses_soundly(old self, self, old habitat)
    return
  }

  prove identical(habitat, old habitat) and identical(@body, old @body)
  match before.activity {
    :climbing(trip) => if not @walk_toward(trip.goal, edit habitat) { @end_trip(trip.goal) }
    :drinking => @drink(edit habitat)
    :foraging => @approach_seed(edit habitat)
    :feeding => @nibble(edit habitat)
    :buried => {}
  }

  if before.activity is not :climbing(_) and @has_a_thought(edit habitat.dice) {
    spec thinker = self
    @think(edit habitat)
    prove (thinker.body.activity is :drinking) == (before.activity is :drinking)
  }

  @pose.follow(before, @body, habitat.wind.angle)
}

// The stance that the beetle holds, or is on its way to.
pub fn Beetle.stance(self) -> Vec2? {
  match @body.activity {
    :drinking => @body.at
    :climbing(trip) => trip.goal
    else => none
  }
}

// ## Midnight

pub fn Beetle.bear_young(edit self, id: Int, edit dice: Dice) -> Beetle {
  Beetle(id, @body.bear_young(), edit dice)
}

pub fn Beetle.pass_the_night(edit self, edit sky: Air) { @body.pass_the_night(edit sky) }

// ## Choosing

fn Beetle.has_a_thought(edit self, edit dice: Dice) -> Bool {
  @seconds_to_next_thought -= step_seconds
  if @seconds_to_next_thought > 0 { return false }
  @seconds_to_next_thought = dice.between(1, 2.5)
  true
}

fn Beetle.think(edit self, edit habitat: Habitat) {
  proved require @body.activity is not :climbing(_) and @errand is not some(:to_weigh(_))

  claim turn.is_fair(old self, self, habitat.time())
  claim turn.chooses_soundly(old self, self, old habitat)
  claim @body.water == old @body.water and identical(habitat.air, old habitat.air)

  if @wants_fog(habitat) {
    @weigh_stances(edit habitat)
  } else if @wants_food(habitat.time()) {
    @choose_seed(edit habitat)
  } else {
    @body.bury()
  }
}

// The impatient give up first as the fog thins, so a row frays before it breaks.
fn Beetle.gives_up_at(self) -> F32 { day.fog_thins + @patience / 4 }

fn Beetle.wants_fog(self, habitat: Habitat) -> Bool {
  if habitat.time() > @gives_up_at() { return false }
  if @body.activity is :drinking { return @body.water < body.most_water }
  @body.water < thirsty_below and habitat.air.fog[habitat.wind.parcel_at(@body.at)] > noticeable_fog
}

fn Beetle.wants_food(self, time: F32) -> Bool {
  is_up = day.first_light < time < day.sunset + @patience / 4
  is_up and @body.food < body.most_food and @body.water > parched_below
}

fn Beetle.weigh_stances(edit self, edit habitat: Habitat) {
  proved require @body.activity is not :climbing(_)

  claim turn.sets_out_for_a_gain(old self, self)
  claim turn.sets_out_in_time(old self, self, habitat.time())
  claim turn.chooses_soundly(old self, self, old habitat)

  outlook = @outlook(habitat.time(), habitat.dunes, habitat.claims, habitat.wind.downwind)
  @offers = outlook.look_around(@flow_by_staying(outlook), edit habitat.dice)
  best = stances.best_of(@offers.filter(offer => @body.would_take(offer))) else return
  @body.consider(best)
  habitat.claims.add(@id, best.goal)
}

fn Beetle.outlook(self, now: F32, sand: Dunes, claims: Crowd, downwind: Vec2) -> Outlook {
  Outlook {
    id: @id,
    at: @body.at,
    now,
    until: min(now + @patience, @gives_up_at()),
    room: body.most_water - @body.water,
    sand,
    claims,
    downwind,
  }
}

// A walker could stop where it is, or could have kept the stance that it left.
fn Beetle.flow_by_staying(self, outlook: Outlook) -> F32 {
  match @body.activity {
    :drinking => outlook.flow_at(@body.at)
    :climbing(trip) => max(outlook.flow_at(@body.at), outlook.flow_at(trip.left else @body.at))
    else => 0
  }
}

// A beetle that already has a seed in mind keeps to it for as long as it lasts.
fn Beetle.choose_seed(edit self, edit habitat: Habitat) {
  if @body.activity is :foraging | :feeding and @seed is not none { return }
  @seed = habitat.meadow.notice_seed(@body.at, edit habitat.dice)
  @body.forage()
}

// ## Being sent

// It weighs the spot in its next turn, so a later one takes the place of an earlier.
pub fn Beetle.send(edit self, to: Vec2) { @errand = :to_weigh(field.confine(to)) }

pub spec fn told_of(beetle: Beetle, spot: Vec2) -> Beetle {
  Beetle { ..beetle, errand: :to_weigh(field.confine(spot)) }
}

// Weighs the viewer's spot as it would one of its own, and returns whether it has set out. It rolls
// no dice, so a refusal changes nothing that follows.
fn Beetle.heed(edit self, spot: Vec2, edit habitat: Habitat) -> Bool {
  proved require identical(@errand, some(:to_weigh(spot)))

  claim turn.is_fair(old self, self, habitat.time())
  claim turn.chooses_soundly(old self, self, old habitat)
  claim turn.refuses_honestly(old self, self, old habitat)
  claim result == (@errand is some(:under_way))
  claim @body.water == old @body.water and identical(habitat.air, old habitat.air)
  claim if not result {
    identical(self, Beetle { ..old self, errand: @errand }) and identical(habitat, old habitat)
  }

  outlook = @outlook(habitat.time(), habitat.dunes, habitat.claims, habitat.wind.downwind)
  offer = outlook.offer_for(spot, @flow_by_staying(outlook))
  prove identical(outlook, turn.outlook_of(self, @body, habitat))
  prove offer.gain == turn.gain_at(spot, @body, outlook) and offer.cost == outlook.cost_to(spot)
  prove identical(offer.goal, spot)
  if @excuse_from(offer, outlook) is some(excuse) {
    @errand = :refused(excuse, @body.activity is :climbing(_))
    return false
  }

  prove @body.would_take(offer) and identical(offer.goal, spot)
  prove outlook.arrival_at(spot) < outlook.until
  prove outlook.arrival_at(spot) < @gives_up_at()
  (@errand, @offers) = (:under_way, [offer])
  @body.consider(offer)
  prove @body.activity is :climbing(trip) and identical(trip.goal, @offers[0].goal)
  prove turn.sets_out_for_a_gain(old self, self)
  prove turn.sets_out_in_time(old self, self, habitat.time())
  prove turn.keeps_to_its_trip(old self, self)
  habitat.claims.add(@id, spot)
  true
}

fn Beetle.excuse_from(self, offer: Offer, outlook: Outlook) -> Excuse? {
  claim (result is none) == (outlook.is_free(offer.goal) and @body.would_take(offer))

  if not outlook.is_free(offer.goal) { return :taken }
  if @body.would_take(offer) { return none }

  arrival = outlook.arrival_at(offer.goal)
  if arrival >= @gives_up_at() { return :too_late }
  if outlook.room == 0 { return :full }
  if arrival >= outlook.until { return :too_far }
  if offer.gain <= 0 { return :no_gain }
  whole_cost = @body.spent() + offer.cost
  if offer.gain <= whole_cost { :too_dear(offer.gain, whole_cost) } else { :too_dry(offer.cost) }
}

// ## Doing

// What it weighed before it set out is no guide from here, and its streak starts afresh.
fn Beetle.end_trip(edit self, goal: Vec2) {
  if @errand is some(:under_way) {
    @errand = if (goal - @body.at).length() < near_enough { none } else { :cut_short }
  }

  @body.stand()
  @offers.clear()
  @streak = Streak()
}

fn Beetle.approach_seed(edit self, edit habitat: Habitat) {
  seed = habitat.meadow.seeds[@seed else return]
  toward = seed.at - @body.at
  has_arrived = toward.length() < reach
  if seed.bites == 0 or (has_arrived and @is_hemmed_in(habitat.bodies)) {
    (@seed, @seconds_to_next_thought) = (none, 0)
  } else if has_arrived {
    @body.start_feeding()
  } else {
    // It casts from side to side as it follows the scent.
    cast = direction(sin(@pose.walked * 0.6 + @patience * 9) * 0.4)
    _ = @walk_toward(@body.at + toward.rotate(cast), edit habitat)
  }
}

fn Beetle.nibble(edit self, edit habitat: Habitat) {
  slot = @seed else panic("a beetle only starts to feed at the seed that it's after")
  seed = habitat.meadow.seeds[slot]
  if seed.bites == 0 or (seed.at - @body.at).length() > reach {
    @body.forage()
  } else if habitat.dice.chance(bites_per_second * step_seconds) and @body.swallow() {
    habitat.meadow.take_bite(slot)
  }
}

fn Beetle.drink(edit self, edit habitat: Habitat) {
  parcel = habitat.wind.parcel_at(@body.at)
  exposure = habitat.dunes.exposure_at(@body.at, habitat.wind.downwind)
  caught = stances.catch_from(habitat.air.fog[parcel], exposure)
  had = @body.water
  @body.drink(edit habitat.air, parcel, caught.round().to_int_clamped(0, body.most_water))
  @streak.add(parcel, @body.at - habitat.wind.drift, @body.water - had)
}

// Takes a stride. Returns false if the beetle has arrived, or can go no farther.
fn Beetle.walk_toward(edit self, goal: Vec2, edit habitat: Habitat) -> Bool {
  distance = (goal - @body.at).length()
  if distance < 0.01 { return false }
  swerve = @jostle(habitat.bodies) * saturate(distance - 0.5)
  heading = ((goal - @body.at) / distance + swerve).normalize_or_zero()
  to = field.confine(@body.at + heading * min(distance, stride_length))
  rise = habitat.dunes.height_at(to) - habitat.dunes.height_at(@body.at)
  cost = stances.effort((to - @body.at).length(), rise).round().to_int_clamped(1, body.most_water)
  @body.stride(to, cost, edit habitat.air)
}

fn Beetle.is_hemmed_in(self, bodies: Crowd) -> Bool {
  var is_touched = false
  bodies.each_near(@body.at, reach, other => if other.id != @id { is_touched = true })
  is_touched
}

// The push of its neighbors. It's always weaker than the pull of a goal, so nobody gets stuck.
fn Beetle.jostle(self, bodies: Crowd) -> Vec2 {
  var push = Vec2.zero()
  bodies.each_near(@body.at, stances.elbow_room, other => {
    away = @body.at - other.at
    if other.id != @id {
      push += away.normalize_or_zero() * (stances.elbow_room - away.length())
    }
  })

  push * (0.9 / max(push.length(), 0.4))
}
