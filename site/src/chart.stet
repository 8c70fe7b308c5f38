// A small chart of the viewer's days against left alone.
import shading { Vec2, vec2 }

const width = 170
const height = 62

// The lines are drawn between these, and the labels go to the left and below.
const left = 34.0
const right = 165.0
const top = 6.0
const bottom = 47.0

pub data Reading { day: Int, mine: Int, alone: Int }

// The scale starts at 0, so that chance doesn't look like a large change.
pub view Chart(title: Str, readings: List<Reading>) {
  (first, last) = (readings.first() else return, readings.last() else return)
  most = round_up(readings.map(reading => max(reading.mine, reading.alone)).max() else return)
  mine = plot(readings.map(reading => reading.mine), most)
  alone = plot(readings.map(reading => reading.alone), most)

  <figure class="chart">
    <h3>{title}</h3>
    <svg
      viewBox="0 0 {width} {height}"
      role="img"
      aria-label="{title} by day, yours and left alone"
    >
      <path class="axis" d="M{left} {top}H{right}M{left} {bottom}H{right}"/>
      <text x={left - 5} y={top + 3} text-anchor="end">{abbreviate(most)}</text>
      <text x={left - 5} y={bottom + 3} text-anchor="end">"0"</text>
      <text x={left} y={height - 3}>"Day {first.day}"</text>
      if last.day > first.day {
        <text x={right} y={height - 3} text-anchor="end">"Day {last.day}"</text>
      }
      <Line points={mine} is_mine={true}/>
      <Line points={alone} is_mine={false}/>
    </svg>
  </figure>
}

pub view Legend() {
  sample: List<Vec2> = [vec2(1, 5), vec2(24, 5)]

  <p class="legend">
    <svg viewBox="0 0 30 10" aria-hidden="true"><Line points={sample} is_mine={true}/></svg>
    "Your days"
    <svg viewBox="0 0 30 10" aria-hidden="true"><Line points={sample} is_mine={false}/></svg>
    "Left alone"
  </p>
}

// The viewer's line is solid and ends in a dot. Left alone's is dashed and ends in a square, which
// is large enough to show around the dot.
view Line(points: List<Vec2>, is_mine: Bool) {
  end = points.last() else return

  <g class={if is_mine { "mine" } else { "alone" }}>
    <polyline
      points={points.map(point => "{point.x.to_fixed(1)},{point.y.to_fixed(1)}").join(" ")}
      stroke-dasharray={if is_mine { "none" } else { "4 3" }}
    />
    if is_mine {
      <circle cx={end.x} cy={end.y} r="2.5"/>
    } else {
      <rect x={end.x - 4} y={end.y - 4} width="8" height="8"/>
    }
  </g>
}

fn plot(values: [Int], most: Int) -> List<Vec2> {
  List.filled_by(values.size, k => {
    across = F32(k) / F32(max(values.size - 1, 1))
    vec2(left + (right - left) * across, bottom - (bottom - top) * F32(values[k]) / F32(most))
  })
}

// The least positive number that's at least this, and has only zeros after its first two digits.
fn round_up(value: Int) -> Int {
  var unit = 1
  while value > unit * 100 { unit *= 10 }
  max(value.ceil_div(unit), 1) * unit
}

fn abbreviate(value: Int) -> Text {
  if value >= 100_000 { "{F64(value) / 1e6}M" } else { "{value}" }
}

expect [0, 452, 600, 14_213_603].map(round_up) == [1, 460, 600, 15_000_000]
expect [460, 7_400_000, 15_000_000].map(abbreviate) == ["460", "7.4M", "15M"]
