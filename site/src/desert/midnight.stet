// The rules of midnight, as a comparison of the colony before and after it. The numbers are written
// out apart from the code's, so that one slip can't change both.
import ./beetle { Beetle }

// Ids count up, so the young are those whose id is `first_young` or more. No rule here looks at a
// beetle's place in either list.
pub spec fn is_fair(was: [Beetle], now: [Beetle], first_young: Int) -> Bool {
  young = now.count(beetle => beetle.id >= first_young)
  min(was.size, 80) <= now.size <= max(was.size, 600)
    and (every beetle in now { comes_from(was, now, beetle, first_young) })
    and has_fair_deaths(was, now, now.size - young)
    and has_fair_births(was, now, young)
}

pub spec fn has_fair_deaths(was: [Beetle], now: [Beetle], survivors: Int) -> Bool {
  survivors >= min(was.size, 80)
    // Nobody dies with water left.
    and (every elder in was {
      left_by_morning(elder.body.water) == 0 or is_among(elder, now)
    })
    // One that has run dry is spared only to keep the colony from dying out.
    and (survivors <= 80 or now.all(beetle => beetle.body.water > 0))
    // Nobody is spared in place of one that comes before it.
    and (every first in was {
      every second in was {
        if comes_before(first, second) and is_among(second, now) { is_among(first, now) }
      }
    })
}

pub spec fn has_fair_births(was: [Beetle], now: [Beetle], young: Int) -> Bool {
  young <= was.count(did_well)
    // A beetle that did well goes without young only if the colony is left full.
    and (young == was.count(did_well) or now.size >= 600)
    and (young == 0 or now.size <= 600)
    // Just as many beetles give up water as there are young.
    and young == was.count(elder => has_paid(elder, now))
    // Nobody has young in place of one that did well and comes before it.
    and (every first in was {
      every second in was {
        if did_well(first) and comes_before(first, second) and has_paid(second, now) {
          has_paid(first, now)
        }
      }
    })
}

// The one that held more water comes first, and in a tie, the one that was born first.
pub spec fn comes_before(first: Beetle, second: Beetle) -> Bool {
  first.body.water > second.body.water
    or (first.body.water == second.body.water and first.id < second.id)
}

// Whether an elder gave up a third of its water before the night took its share.
pub spec fn has_paid(elder: Beetle, colony: [Beetle]) -> Bool {
  left = left_by_morning(elder.body.water - elder.body.water / 3)
  did_well(elder) and (any beetle in colony { beetle.id == elder.id and beetle.body.water == left })
}

pub spec fn did_well(elder: Beetle) -> Bool { elder.body.water > 48_000 and elder.body.food == 24 }

pub spec fn left_by_morning(water: Int) -> Int { max(water - water / 3 - 3000, 0) }

pub spec fn is_among(elder: Beetle, colony: [Beetle]) -> Bool {
  colony.count(beetle => beetle.id == elder.id) > 0
}

// Nobody comes from nowhere, and a young beetle's parent is one that has paid for it.
pub spec fn comes_from(was: [Beetle], now: [Beetle], beetle: Beetle, first_young: Int) -> Bool {
  any elder in was {
    if beetle.id >= first_young {
      is_born_of(elder, beetle) and has_paid(elder, now)
    } else {
      has_slept(elder, beetle)
    }
  }
}

// A young beetle is born in the sand beside a parent that did well, with a third of its water.
pub spec fn is_born_of(parent: Beetle, young: Beetle) -> Bool {
  did_well(parent)
    and young.body.water == parent.body.water / 3
    and young.body.food == 0
    and young.body.activity is :buried
    and identical(young.body.at, parent.body.at)
}

// The night takes an elder's food and some of its water, and changes nothing else about its body.
pub spec fn has_slept(was: Beetle, now: Beetle) -> Bool {
  water = was.body.water
  is_parent = did_well(was) and now.body.water == left_by_morning(water - water / 3)
  now.id == was.id
    and (is_parent or now.body.water == left_by_morning(water))
    and now.body.food == 0
    and identical(now.body.at, was.body.at)
    and identical(now.body.activity, was.body.activity)
}
