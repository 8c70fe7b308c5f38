// Finding the nearest place that no panel covers.
import shading { Vec2, vec2 }

// An area is measured in the window or on the field, and its type says which.
pub data Pixels {}
pub data FieldUnits {}

pub data Area<Unit> { low: Vec2, high: Vec2 }

pub fn Area.around(center: Vec2, reach: F32) -> Area<Unit> {
  Area { low: center - reach, high: center + reach }
}

pub fn Area.size(self) -> Vec2 { @high - @low }

pub fn Area.grown(self, by: F32) -> Area<Unit> { Area { low: @low - by, high: @high + by } }

pub fn Area.shared_with(self, other: Area<Unit>) -> Area<Unit> {
  Area { low: @low.max(other.low), high: @high.min(other.high) }
}

pub fn Area.overlaps(self, other: Area<Unit>) -> Bool {
  @low.x < other.high.x
    and other.low.x < @high.x
    and @low.y < other.high.y
    and other.low.y < @high.y
}

pub fn Area.has(self, at: Vec2) -> Bool { @low.x <= at.x <= @high.x and @low.y <= at.y <= @high.y }

// A place on its edge is clear of it.
fn Area.covers(self, at: Vec2) -> Bool { @low.x < at.x < @high.x and @low.y < at.y < @high.y }

// Each coordinate of the nearest clear place is either the wanted one or that of some edge.
pub fn nearest_clear(wanted: Vec2, within: Area<FieldUnits>, panels: [Area<FieldUnits>]) -> Vec2? {
  claim if result is some(at) {
    within.has(at) and (every panel in panels { not panel.covers(at) })
  }

  marks = [wanted, within.low, within.high] + panels.flat_map(panel => [panel.low, panel.high])
  marks
    .flat_map(across => marks.map(down => vec2(across.x, down.y)))
    .filter(at => within.has(at) and panels.all(panel => not panel.covers(at)))
    .min_by(at => (at - wanted).length_squared())
}
