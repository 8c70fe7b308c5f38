// Following one beetle, and a card that says what it has in mind.
import shading { Vec2 }
import ./camera
import ./desert/beetle { Beetle }
import ./desert/body
import ./desert/stances
import ./picture/thoughts { Ring }
import ./session

const pick_radius = 4.0

var watched_id: Int? = none

pub live watched = session.trial.mine.beetles.first_where(beetle => beetle.id == @watched_id)

// Watches the beetle that's nearest to a place. If none is near, the camera pulls back.
pub fn pick(at: Vec2) {
  @watched_id = session.trial.mine.beetles
    .filter(beetle => beetle.pose.depth < 1 and (beetle.body.at - at).length() < pick_radius)
    .min_by(beetle => (beetle.body.at - at).length())?.id
  if @watched_id is none { camera.pull_back() } else { camera.close_in() }
}

pub fn stop() { @watched_id = none }

pub view Card() {
  beetle = @watched else return

  <section class="panel card" class.low={camera.stops_short_of(beetle.body.at)}>
    <p><strong>{doing(beetle)}</strong></p>
    <p>{thought(beetle)}</p>
    <label>"Water" <meter value={F64(beetle.body.water) / body.most_water}></meter></label>
    <label>"Food" <meter value={F64(beetle.body.food) / body.most_food}></meter></label>
    <ul class="key" aria-label="What the rings mean">
      for ring in Ring.all {
        <li>
          <svg viewBox="-6 -6 12 12" aria-hidden="true"><circle r="4.5" stroke={ring.shown}/></svg>
          {ring.meaning}
        </li>
      }
    </ul>
  </section>
}

fn doing(beetle: Beetle) -> Text {
  match beetle.body.activity {
    :drinking =>
      "Drinking {(beetle.pose.flow.to_int_clamped() / 10 * 10).with_commas()} drops a second"
    :climbing(_) => "Walking to a better stance"
    :foraging => "Looking for a seed"
    :feeding => "Eating a seed"
    :buried => "Resting under the sand"
  }
}

fn thought(beetle: Beetle) -> Text {
  if beetle.body.activity is :climbing(trip) {
    return "It expects to gain {trip.gain.with_commas()} drops, and has spent {trip.spent.with_commas()}."
  }

  if beetle.body.activity is not :drinking { return "" }
  if beetle.offers.is_empty() { return "It's looking around." }
  better = beetle.offers.filter(offer => offer.gain > 0)
  best = stances.best_of(better) else return "It sees nowhere better."

  // It stayed, so if the walk was worth its cost, it must have been too dry for it.
  cost = best.cost.with_commas()
  reason = if best.gain > best.cost {
    "it hadn't the {cost} for the walk"
  } else {
    "the walk would cost {cost}"
  }

  "It passed up a gain of {best.gain.with_commas()} drops, as {reason}."
}
