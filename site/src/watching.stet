// Which beetle is watched.
import shading { Vec2 }
import ./session

const pick_radius = 4.0

pub var watched_id: Int? = none

// This is also none once the beetle has died.
pub live watched = session.trial.mine.beetles.first_where(beetle => beetle.id == @watched_id)

pub fn watch(id: Int?) { @watched_id = id }

pub fn stop() { watch(none) }

// The beetle that a tap at a place means, if any is near and above ground.
pub fn id_near(place: Vec2) -> Int? {
  session.trial.mine.beetles
    .filter(beetle => beetle.pose.depth < 1 and (beetle.body.at - place).length() < pick_radius)
    .min_by(beetle => (beetle.body.at - place).length())?.id
}
