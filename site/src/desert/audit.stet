// What the ledger has to say, as a comparison of the colony before and after. `World.step` claims
// it. This is written apart from the counting, so that one slip can't change both.
import ./beetle { Beetle }
import ./ledger { Account, Ledger }
import ./midnight

// An account balances, to the drop and to the beetle, if the colony has this much.
pub spec fn balances(account: Account, water: Int, beetles: Int) -> Bool {
  account.water_at_start + account.caught
      == account.to_stances + account.to_seeds + account.to_night + water
    and account.beetles_at_start + account.born == account.died + beetles
}

pub spec fn follows(earlier: Account, later: Account) -> Bool {
  later.day == earlier.day + 1 and balances(earlier, later.water_at_start, later.beetles_at_start)
}

// The first `count` beetles have had their turns. Each drop that they gained or spent is counted
// under what they were doing, and nothing else in the ledger has changed.
pub spec fn counts_turns(
  was: Ledger,
  now: Ledger,
  before: [Beetle],
  after: [Beetle],
  count: Int,
) -> Bool {
  (earlier, later, turns) = (was.today, now.today, range_list(0, count))
  later.caught - earlier.caught == turns.sum(k => drunk(before[k], after[k]))
    and later.to_stances - earlier.to_stances == turns.sum(k => spent_climbing(before[k], after[k]))
    and later.to_seeds - earlier.to_seeds == turns.sum(k => spent_foraging(before[k], after[k]))
    and later == Account {
      ..earlier,
      caught: later.caught,
      to_stances: later.to_stances,
      to_seeds: later.to_seeds,
    }
    and now.days == was.days
}

spec fn drunk(was: Beetle, now: Beetle) -> Int {
  if was.body.activity is :drinking { now.body.water - was.body.water } else { 0 }
}

spec fn spent_climbing(was: Beetle, now: Beetle) -> Int {
  if was.body.activity is :climbing(_) { was.body.water - now.body.water } else { 0 }
}

spec fn spent_foraging(was: Beetle, now: Beetle) -> Int {
  if was.body.activity is :foraging { was.body.water - now.body.water } else { 0 }
}

// A beetle's turn adds its own drops to each sum, and leaves the earlier beetles' alone.
pub proof fn one_more_turn(before: [Beetle], so_far: [Beetle], after: [Beetle], index: Int) {
  require 0 <= index < before.size and before.size == so_far.size == after.size
  require every k in 0..index { identical(after[k], so_far[k]) }
  claim range_list(0, index + 1).sum(k => drunk(before[k], after[k]))
    == range_list(0, index).sum(k => drunk(before[k], so_far[k]))
      + drunk(before[index], after[index])
  claim range_list(0, index + 1).sum(k => spent_climbing(before[k], after[k]))
    == range_list(0, index).sum(k => spent_climbing(before[k], so_far[k]))
      + spent_climbing(before[index], after[index])
  claim range_list(0, index + 1).sum(k => spent_foraging(before[k], after[k]))
    == range_list(0, index).sum(k => spent_foraging(before[k], so_far[k]))
      + spent_foraging(before[index], after[index])
}

// Midnight adds its own figures to the day's account and files it, and the next day's is blank.
// Ids count up, so the young are those whose id is `first_young` or more.
pub spec fn counts_midnight(
  was: Ledger,
  now: Ledger,
  elders: [Beetle],
  colony: [Beetle],
  first_young: Int,
) -> Bool {
  filed = now.days.last() else return false
  (open, next) = (was.today, now.today)
  filed.to_night - open.to_night == water_in(elders) - water_in(colony)
    and filed.born - open.born == colony.count(beetle => beetle.id >= first_young)
    and filed.died - open.died == elders.count(elder => not midnight.is_among(elder, colony))
    and filed.hungry == elders.count(elder => elder.body.water > 48_000 and elder.body.food < 24)
    and filed == Account {
      ..open,
      to_night: filed.to_night,
      born: filed.born,
      died: filed.died,
      hungry: filed.hungry,
    }
    and now.days[..now.days.size - 1] == was.days[max(was.days.size - 29, 0)..]
    and next == Account {
      day: next.day,
      water_at_start: next.water_at_start,
      beetles_at_start: next.beetles_at_start,
    }
}

pub spec fn counts_only_the_night(was: Ledger, now: Ledger) -> Bool {
  later = now.today
  now.days == was.days
    and later
      == Account { ..was.today, to_night: later.to_night, born: later.born, died: later.died }
}

pub spec fn water_in(colony: [Beetle]) -> Int { colony.sum(beetle => beetle.body.water) }
