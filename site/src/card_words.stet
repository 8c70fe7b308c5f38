// What Watch's card says that a beetle is doing, and has in mind.
import ./desert/beetle { Beetle }
import ./desert/errand { Excuse }
import ./desert/stances

pub fn doing(beetle: Beetle) -> Text {
  match beetle.body.activity {
    :drinking =>
      "Drinking {(beetle.pose.flow.to_int_clamped() / 10 * 10).with_commas()} drops a second"
    :climbing(_) => "Walking to a better stance"
    :foraging => "Looking for a seed"
    :feeding => "Eating a seed"
    :buried => "Resting under the sand"
  }
}

pub fn thought(beetle: Beetle) -> Text {
  if beetle.errand is some(:to_weigh(_)) { return "It will weigh your spot when time moves on." }
  if beetle.body.activity is :climbing(trip) {
    return "It expects to gain {trip.gain.with_commas()} drops, and has spent {trip.spent.with_commas()}."
  }

  if beetle.body.activity is not :drinking { return "" }
  if beetle.offers.is_empty() { return "It's looking around." }
  better = beetle.offers.filter(offer => offer.gain > 0)
  best = stances.best_of(better) else return "It sees nowhere better."

  // It stayed, so if the walk was worth its cost, it must have been too dry for it.
  cost = best.cost.with_commas()
  reason = if best.gain > best.cost {
    "it hadn't the {cost} for the walk"
  } else {
    "the walk would cost {cost}"
  }

  "It passed up a gain of {best.gain.with_commas()} drops, as {reason}."
}

// These are in the past tense, so they stay true whatever the beetle does next.
pub fn why_it_stayed(beetle: Beetle) -> Text? {
  match try beetle.errand {
    :to_weigh(_) | :under_way => none
    :cut_short => "It stopped short of your spot, as the walk was costing too much."
    :refused(excuse, false) => "It didn't go, as {words_for(excuse)}."
    :refused(excuse, true) => "It kept its course, as {words_for(excuse)}."
  }
}

fn words_for(excuse: Excuse) -> Text {
  match excuse {
    :taken => "the spot is taken by another beetle"
    :too_late => "it's too late to catch today's fog there"
    :full => "it had no room for more water"
    :too_far => "it hadn't the patience for so long a walk"
    :no_gain => "it expected to gain no water there"
    :too_dear(gain, cost) =>
      "it would gain {gain.with_commas()} drops and spend {cost.with_commas()} walking"
    :too_dry(cost) => "it hadn't the {cost.with_commas()} drops for the walk"
  }
}
