// Why `World.pass_midnight` keeps the rules in midnight.stet. It ranks the colony, takes its deaths
// from the bottom, and then gives out births from the top. Nothing here is ever run.
import ./beetle { Beetle }
import ./midnight {
  comes_before, did_well, has_paid, has_slept, is_among, is_born_of, left_by_morning,
}

// ## What each stage does

pub spec fn is_ranked(colony: [Beetle]) -> Bool {
  every later in 0..colony.size {
    every earlier in 0..later { comes_before(colony[earlier], colony[later]) }
  }
}

// The first `count` live: all those below them are dry, and no more could have died.
pub spec fn are_survivors(ranked: [Beetle], count: Int) -> Bool {
  min(ranked.size, 80) <= count <= ranked.size
    and (every k in count..ranked.size { left_by_morning(ranked[k].body.water) == 0 })
    and (count <= 80 or left_by_morning(ranked[count - 1].body.water) > 0)
}

// The first `done` elders have had their young while there was room, and slept. The young follow
// the elders.
pub spec fn have_bred_in_order(
  elders: [Beetle],
  now: [Beetle],
  first_young: Int,
  done: Int,
) -> Bool {
  0 <= done <= elders.size
    and now.size == elders.size + births_before(elders, done)
    and (every k in 0..done {
      has_slept(elders[k], now[k]) and now[k].body.water == water_left(elders, k)
    })
    and (every j in elders.size..now.size {
      now[j].id >= first_young and has_a_parent(elders, now[j])
    })
}

spec fn births_before(elders: [Beetle], rank: Int) -> Int {
  min(elders[..rank].count(did_well), max(600 - elders.size, 0))
}

spec fn is_parent(elders: [Beetle], rank: Int) -> Bool {
  0 <= rank < elders.size
    and did_well(elders[rank])
    and elders.size + elders[..rank].count(did_well) < 600
}

spec fn water_left(elders: [Beetle], rank: Int) -> Int {
  water = elders[rank].body.water
  left_by_morning(if is_parent(elders, rank) { water - water / 3 } else { water })
}

spec fn has_a_parent(elders: [Beetle], young: Beetle) -> Bool {
  any rank in 0..elders.size { is_parent(elders, rank) and is_born_of(elders[rank], young) }
}

// ## Why that's fair

pub proof fn is_fair_when_ranked(
  ranked: [Beetle],
  survivors: Int,
  now: [Beetle],
  first_young: Int,
) {
  require is_ranked(ranked) and ranked.all_distinct(beetle => beetle.id)
  require every beetle in ranked { beetle.id < first_young }
  require are_survivors(ranked, survivors)
  require have_bred_in_order(ranked[..survivors], now, first_young, survivors)
  claim midnight.is_fair(ranked, now, first_young)
  claim now.count(beetle => beetle.id >= first_young) == now.size - survivors
  claim ranked.count(elder => not is_among(elder, now)) == ranked.size - survivors

  elders = ranked[..survivors]
  prove every k in 0..survivors { now[k].id == ranked[k].id and now[k].id < first_young }
  prove now[..survivors].count(beetle => beetle.id >= first_young) == 0

  // Those that live are the top of the ranking.
  prove every k in 0..ranked.size { is_among(ranked[k], now) == (k < survivors) }
  prove ranked[..survivors].count(elder => not is_among(elder, now)) == 0
  prove ranked[survivors..].count(elder => not is_among(elder, now)) == ranked.size - survivors
  prove midnight.has_fair_deaths(ranked, now, survivors)

  // Those that paid are the parents, and none of the dead did well.
  prove every k in 0..ranked.size { has_paid(ranked[k], now) == is_parent(elders, k) }
  prove ranked[survivors..].count(did_well) == 0
  prove every n in 0..=survivors {
    elders[..n].count(elder => has_paid(elder, now)) == births_before(elders, n)
  }

  prove ranked[survivors..].count(elder => has_paid(elder, now)) == 0
  prove ranked.count(elder => has_paid(elder, now)) == now.size - survivors
  prove every later in 0..survivors {
    every earlier in 0..later {
      elders[..earlier].count(did_well) <= elders[..later].count(did_well)
    }
  }

  prove midnight.has_fair_births(ranked, now, now.size - survivors)
}

pub proof fn order_is_ignored(ranked: [Beetle], listed: [Beetle], now: [Beetle], first_young: Int) {
  require is_permutation(ranked, listed) and midnight.is_fair(ranked, now, first_young)
  claim midnight.is_fair(listed, now, first_young)
  claim listed.count(elder => not is_among(elder, now))
    == ranked.count(elder => not is_among(elder, now))
}
