// A small chart of the viewer's days against left alone.
import shading { Vec2, vec2 }
import ./scale { Scale, fit }

const width = 170
const height = 62

// The lines are drawn between these, and the labels go to the left and below.
const left = 34.0
const right = 165.0
const top = 6.0
const bottom = 47.0

pub data Reading { day: Int, mine: Int, alone: Int }

pub view Chart(title: Str, readings: List<Reading>) {
  (first, last) = (readings.first() else return, readings.last() else return)
  values = readings.flat_map(reading => [reading.mine, reading.alone])
  span = fit(values.min() else return, values.max() else return)
  mine = plot(readings.map(reading => reading.mine), span)
  alone = plot(readings.map(reading => reading.alone), span)

  <figure class="chart">
    <h3>{title}</h3>
    <svg
      viewBox="0 0 {width} {height}"
      role="img"
      aria-label="{title} by day, yours and left alone"
    >
      <path class="axis" d="M{left} {top}H{right}M{left} {bottom}H{right}"/>
      <text x={left - 5} y={top + 3} text-anchor="end">{abbreviate(span.high)}</text>
      <text x={left - 5} y={bottom + 3} text-anchor="end">{abbreviate(span.low)}</text>
      <text x={left} y={height - 3}>"Day {first.day}"</text>
      if last.day > first.day {
        <text x={right} y={height - 3} text-anchor="end">"Day {last.day}"</text>
      }
      <Line points={mine} is_mine={true}/>
      <Line points={alone} is_mine={false}/>
    </svg>
  </figure>
}

pub view Legend() {
  sample: List<Vec2> = [vec2(1, 5), vec2(24, 5)]

  <p class="legend">
    <svg viewBox="0 0 30 10" aria-hidden="true"><Line points={sample} is_mine={true}/></svg>
    "Your days"
    <svg viewBox="0 0 30 10" aria-hidden="true"><Line points={sample} is_mine={false}/></svg>
    "Left alone"
  </p>
}

// The viewer's line is solid and ends in a dot. Left alone's is dashed and ends in a square, which
// is large enough to show around the dot.
view Line(points: List<Vec2>, is_mine: Bool) {
  end = points.last() else return

  <g class={if is_mine { "mine" } else { "alone" }}>
    <polyline
      points={points.map(point => "{point.x.to_fixed(1)},{point.y.to_fixed(1)}").join(" ")}
      stroke-dasharray={if is_mine { "none" } else { "4 3" }}
    />
    if is_mine {
      <circle cx={end.x} cy={end.y} r="2.5"/>
    } else {
      <rect x={end.x - 4} y={end.y - 4} width="8" height="8"/>
    }
  </g>
}

fn plot(values: [Int], span: Scale) -> List<Vec2> {
  List.filled_by(values.size, k => {
    across = F32(k) / F32(max(values.size - 1, 1))
    up = F32(values[k] - span.low) / F32(span.high - span.low)
    vec2(left + (right - left) * across, bottom - (bottom - top) * up)
  })
}

fn abbreviate(value: Int) -> Text {
  if value >= 100_000 { "{F64(value) / 1e6}M" } else { "{value}" }
}

expect [460, 7_400_000, 15_000_000].map(abbreviate) == ["460", "7.4M", "15M"]

test "a gain of a tenth parts the lines by two fifths of the chart's height" {
  span = fit(12_100_000, 14_200_000)
  mine = plot([14_200_000, 13_300_000, 13_300_000, 13_300_000], span)
  alone = plot([14_200_000, 12_600_000, 12_400_000, 12_100_000], span)
  expect (alone[3].y - mine[3].y).is_near(16.4, 0.01)
}
