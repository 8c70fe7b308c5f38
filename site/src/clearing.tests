import shading { vec2 }

type Step = u8 where it < 12
data Corners { a: (Step, Step), b: (Step, Step) }

fn place_at(steps: (Step, Step)) -> Vec2 { vec2(F32(steps.0), F32(steps.1)) }

fn Corners.area(self) -> Area<FieldUnits> {
  Area { low: place_at(@a).min(place_at(@b)), high: place_at(@a).max(place_at(@b)) }
}

test "no clear place is nearer than the one that's found" (
  steps: (Step, Step),
  window: Corners,
  corners: List<Corners>,
) {
  (wanted, within, panels) = (place_at(steps), window.area(), corners.map(pair => pair.area()))
  least = List
    .filled_by(24 * 24, k => vec2(F32(k % 24), F32(k / 24)) / 2)
    .filter(at => within.has(at) and not panels.any(panel => panel.covers(at)))
    .map(at => (at - wanted).length_squared())
    .min()
  expect nearest_clear(wanted, within, panels).map(at => (at - wanted).length_squared()) == least
}

test "there's no clear place if panels cover it all" {
  within = Area<FieldUnits> { low: vec2(0, 0), high: vec2(4, 4) }
  expect nearest_clear(vec2(1, 2), within, [within.grown(1)]) is none
  expect nearest_clear(vec2(1, 2), within, [within]) == vec2(0, 2)
}
