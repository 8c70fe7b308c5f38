// The whole desert, moved on one step at a time. It knows nothing of the page or the GPU.
import shading { Vec2 }
import ./air { Air }
import ./audit
import ./beetle { Beetle }
import ./body { Body }
import ./crowd { Crowd }
import ./day
import ./dice { Dice }
import ./dunes { Dunes, Stroke }
import ./habitat { Habitat }
import ./ledger { Ledger }
import ./meadow { Meadow }
import ./midnight
import ./ranking
import ./tracks { Tracks }
import ./turn
import ./wind { Wind }

const starting_water = 9000
const water_to_breed = 48_000
const fewest_beetles = 80
const most_beetles = 600

pub type World {
  pub readonly habitat: Habitat,
  pub readonly beetles: List<Beetle>,
  pub readonly tracks: Tracks = Tracks(),
  pub readonly ledger: Ledger,
  pub readonly seed: u32,
  next_id: Int,
}
  // The beetles hold exactly the drops that are missing from the air.
  claim @beetles.sum(beetle => beetle.body.water) == @habitat.air.missing()
  // Today's account balances against what the colony really has.
  claim audit.balances(@ledger.today, audit.water_in(@beetles), @beetles.size)
  // No two share an id, by which a beetle tells itself from its neighbors.
  claim @beetles.all_distinct(beetle => beetle.id)
  claim every beetle in @beetles { beetle.id < @next_id }
  // Only time and being sent change a beetle. Sculpting and turning the wind don't.
  claim every pub method except [step, run_for, send] { identical(@beetles, old @beetles) }
  claim every pub method except [step, run_for] { identical(@ledger, old @ledger) }

pub fn World.new(seed: u32) -> World { World.on(Dunes(seed), Wind(0.2), 400, seed) }

pub fn World.at_opening(seed: u32) -> World {
  var opening = World(seed)
  opening.run_for(day.opening_time)
  opening
}

// A world at midnight, whose beetles are asleep in the sand with what's left of yesterday's water.
pub fn World.on(take dunes: Dunes, wind: Wind, beetle_count: u16, seed: u32) -> World {
  var dice = Dice(seed), beetles = List<Beetle>()
  for id in 0..Int(beetle_count) {
    invariant beetles.all_distinct(beetle => beetle.id) and beetles.all(beetle => beetle.id < id)

    beetles.push(Beetle(id, Body(dice.anywhere(), starting_water), edit dice))
  }

  air = Air(missing: Int(beetle_count) * starting_water)
  meadow = Meadow(dunes, edit dice)
  habitat = Habitat { dunes, wind, air, meadow, dice }
  ledger = Ledger(Int(beetle_count) * starting_water, beetle_count)
  World { habitat, beetles, ledger, seed, next_id: beetle_count }
}

pub fn World.time(self) -> F32 { @habitat.time() }

pub fn World.sculpt(edit self, stroke: Stroke) {
  opened = @habitat.dunes.sculpt(stroke)
  @habitat.meadow.replant(opened, @habitat.dunes)
}

pub fn World.turn_wind(edit self, angle: F32) { @habitat.wind.wanted_angle = angle }

pub fn World.send(edit self, id: Int, to: Vec2) {
  // That beetle is told of a spot, and nothing else changes until time passes.
  claim identical(@habitat, old @habitat) and @beetles.size == old @beetles.size
  claim every index, was in old @beetles {
    identical(@beetles[index], if was.id == id { beetle.told_of(was, to) } else { was })
  }

  index = @beetles.find_where(beetle => beetle.id == id) else return
  @beetles[index].send(to)
}

pub fn World.step(edit self) {
  spec ready = (old self).after_tick()

  // The beetles each take one fair turn, and nothing else befalls them.
  claim @beetles.size == ready.beetles.size
  claim every index in 0..@beetles.size {
    turn.is_fair(ready.beetles[index], @beetles[index], @time())
  }

  // Each parcel of fog loses exactly what the beetles under it gain.
  claim every parcel in 0..air.parcel_count {
    ready.habitat.air.fog[parcel] - @habitat.air.fog[parcel]
      == drunk_from(parcel, ready, @beetles, @beetles.size)
  }

  // The ledger counts those turns, and what it calls caught is just what the fog lost.
  claim audit.counts_turns(ready.ledger, @ledger, ready.beetles, @beetles, @beetles.size)
  claim @ledger.today.caught - ready.ledger.today.caught
    == ready.habitat.air.fog.sum() - @habitat.air.fog.sum()
  claim @ledger.today.day == old @ledger.today.day + (if @time() == 0 { 1 } else { 0 })
  claim @habitat.steps == old @habitat.steps + 1 and @seed == old @seed
  claim identical(@habitat.wind, ready.habitat.wind)

  @tick()
  for index in 0..@beetles.size {
    invariant every k in index..@beetles.size { identical(@beetles[k], ready.beetles[k]) }
    invariant audit.counts_turns(ready.ledger, @ledger, ready.beetles, @beetles, index)
    invariant @ledger.today.caught - ready.ledger.today.caught
      == ready.habitat.air.fog.sum() - @habitat.air.fog.sum()
    invariant every parcel in 0..air.parcel_count {
      ready.habitat.air.fog[parcel] - @habitat.air.fog[parcel]
        == drunk_from(parcel, ready, @beetles, index)
    }

    spec so_far = @beetles
    before = @beetles[index].body
    @beetles[index].act(edit @habitat)
    @ledger.count_turn(before, @beetles[index].body)
    prove identical(so_far[index], ready.beetles[index])
    proof audit.one_more_turn(ready.beetles, so_far, @beetles, index)
  }

  for beetle in @beetles { @tracks.follow(beetle.body.at, beetle.pose, @habitat.steps) }
  @tracks.fade(@habitat.steps)
}

// What the first `count` beetles have drunk from a parcel since the world was `ready`.
spec fn drunk_from(parcel: Int, ready: World, beetles: [Beetle], count: Int) -> Int {
  range_list(0, count).sum(
    index => turn.drunk_from(
      parcel,
      ready.habitat.wind,
      ready.beetles[index].body,
      beetles[index].body,
    )
  )
}

// All of a step that comes before the beetles' turns.
fn World.tick(edit self) {
  claim @habitat.steps == old @habitat.steps + 1
  claim if @time() == 0 {
    midnight.is_fair(old @beetles, @beetles, old @next_id)
  } else {
    identical(@beetles, old @beetles)
  }

  claim if @time() == 0 {
    audit.counts_midnight(old @ledger, @ledger, old @beetles, @beetles, old @next_id)
  } else {
    identical(@ledger, old @ledger)
  }

  // The wind veers only at midnight, by an amount that the seed and the date alone decide.
  spec aim = old @habitat.wind.wanted_angle
  claim identical(
    @habitat.wind.wanted_angle,
    if @time() == 0 { aim + wind.veer(@seed, @habitat.steps) } else { aim },
  )

  @habitat.steps += 1
  if @time() == 0 { @pass_midnight() }
  @habitat.wind.blow(edit @habitat.air, @habitat.steps)
  @habitat.meadow.step(@habitat.dunes, @habitat.wind.downwind, edit @habitat.dice)
  take_census(@beetles, edit @habitat.bodies, edit @habitat.claims)
}

fn World.after_tick(self) -> World {
  var later = copy self
  later.tick()
  later
}

// Beetles that drank and ate well have young, and those that have run dry die. So the colony grows
// or shrinks to fit the fog that its dunes can catch.
fn World.pass_midnight(edit self) {
  claim midnight.is_fair(old @beetles, @beetles, old @next_id)
  claim audit.counts_midnight(old @ledger, @ledger, old @beetles, @beetles, old @next_id)

  // No beetle is born too parched to live through its first night.
  claim every beetle in @beetles {
    beetle.id < old @next_id or midnight.left_by_morning(beetle.body.water) > 0
  }

  hungry = @beetles.count(
    beetle => beetle.body.water > water_to_breed and beetle.body.food < body.most_food
  )

  // At either limit, those that hold the most water come first, and then those born first.
  @beetles.sort_by(beetle => (-beetle.body.water, beetle.id))
  spec ranked = @beetles
  prove ranking.is_ranked(ranked)
  @lose_the_dry()
  spec survivors = @beetles.size
  @breed_and_sleep()
  proof ranking.is_fair_when_ranked(ranked, survivors, @beetles, old @next_id)
  proof ranking.order_is_ignored(ranked, old @beetles, @beetles, old @next_id)
  prove @ledger.today.to_night - old @ledger.today.to_night
    == audit.water_in(old @beetles) - audit.water_in(@beetles)
  prove @ledger.today.born - old @ledger.today.born
    == @beetles.count(beetle => beetle.id >= old @next_id)
  prove @ledger.today.died - old @ledger.today.died
    == (old @beetles).count(elder => not midnight.is_among(elder, @beetles))
  prove hungry == (old @beetles).count(elder => elder.body.water > 48_000 and elder.body.food < 24)
  @ledger.close_day(hungry)

  // No two dawns have quite the same wind.
  @habitat.wind.wanted_angle += wind.veer(@seed, @habitat.steps)
}

fn World.lose_the_dry(edit self) {
  claim ranking.are_survivors(old @beetles, @beetles.size)
  claim identical(@beetles, (old @beetles)[..@beetles.size])
  claim audit.counts_only_the_night(old @ledger, @ledger)
  claim @ledger.today.born == old @ledger.today.born

  while @beetles.size > fewest_beetles and @beetles[@beetles.size - 1].body.would_run_dry() {
    dead = @beetles.remove(@beetles.size - 1)
    @habitat.air.absorb(dead.body.water)
    @ledger.count_night(dead.body.water)
    @ledger.count_death()
  }
}

fn World.breed_and_sleep(edit self) {
  claim ranking.have_bred_in_order(old @beetles, @beetles, old @next_id, old @beetles.size)
  claim audit.counts_only_the_night(old @ledger, @ledger)
  claim @ledger.today.died == old @ledger.today.died

  spec elders = @beetles
  spec first_young = @next_id
  for index in 0..@beetles.size {
    invariant first_young <= @next_id and every beetle in @beetles { beetle.id < @next_id }

    // Those that have had their turn bred in the order of their rank, and the rest are untouched.
    invariant ranking.have_bred_in_order(elders, @beetles, first_young, index)
    invariant every k in index..elders.size { identical(@beetles[k], elders[k]) }

    elder = @beetles[index].body
    if elder.water > water_to_breed
        and elder.food == body.most_food
        and @beetles.size < most_beetles {
      young = @beetles[index].bear_young(@next_id, edit @habitat.dice)
      @beetles.push(young)
      @next_id += 1
      @ledger.count_birth()
    }

    at_dusk = @beetles[index].body.water
    @beetles[index].pass_the_night(edit @habitat.air)
    @ledger.count_night(at_dusk - @beetles[index].body.water)
  }
}

pub fn World.run_for(edit self, seconds: Int) {
  for _ in 0..seconds * day.steps_per_second { @step() }
}

fn take_census(beetles: [Beetle], edit bodies: Crowd, edit claims: Crowd) {
  bodies.clear()
  claims.clear()
  for beetle in beetles {
    if beetle.body.activity is not :buried { bodies.add(beetle.id, beetle.body.at) }
    if beetle.stance() is some(stance) { claims.add(beetle.id, stance) }
  }
}
