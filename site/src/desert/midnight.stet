// The rules of midnight, as a comparison of the colony before and after it. The numbers are written
// out apart from the code's, so that one slip can't change both.
import ./beetle { Beetle }

// Ids count up, so the young are those whose id is `first_young` or more.
pub spec fn is_fair(was: [Beetle], now: [Beetle], first_young: Int) -> Bool {
  young = now.count(beetle => beetle.id >= first_young)
  parents = was.count(did_well)
  min(was.size, 80) <= now.size <= max(was.size, 600)
    // Each beetle that did well has one young, if there's room.
    and young <= parents
    and (young == parents or was.size + parents > 600)
    // Nobody comes from nowhere, and nobody dies with water left.
    and (every beetle in now { comes_from(was, beetle, first_young) })
    and (every elder in was {
      left_by_morning(elder.body.water) == 0 or is_among(elder, now)
    })
    // One that has run dry is spared only to keep the colony from dying out.
    and (now.size - young <= 80 or now.all(beetle => beetle.body.water > 0))
}

pub spec fn did_well(elder: Beetle) -> Bool { elder.body.water > 48_000 and elder.body.food == 24 }

pub spec fn left_by_morning(water: Int) -> Int { max(water - water / 3 - 3000, 0) }

pub spec fn is_among(elder: Beetle, colony: [Beetle]) -> Bool {
  colony.count(beetle => beetle.id == elder.id) > 0
}

pub spec fn comes_from(elders: [Beetle], beetle: Beetle, first_young: Int) -> Bool {
  any elder in elders {
    if beetle.id >= first_young { is_born_of(elder, beetle) } else { has_slept(elder, beetle) }
  }
}

// A young beetle is born in the sand beside a parent that did well, with a third of its water.
pub spec fn is_born_of(parent: Beetle, young: Beetle) -> Bool {
  did_well(parent)
    and young.body.water == parent.body.water / 3
    and young.body.food == 0
    and young.body.activity is :buried
    and identical(young.body.at, parent.body.at)
}

// The night takes an elder's food and some of its water, and changes nothing else about its body.
pub spec fn has_slept(was: Beetle, now: Beetle) -> Bool {
  water = was.body.water
  is_parent = did_well(was) and now.body.water == left_by_morning(water - water / 3)
  now.id == was.id
    and (is_parent or now.body.water == left_by_morning(water))
    and now.body.food == 0
    and identical(now.body.at, was.body.at)
    and identical(now.body.activity, was.body.activity)
}
