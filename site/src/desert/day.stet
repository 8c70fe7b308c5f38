// The desert's timetable. A time of day is in seconds since midnight.
import shading { mix, saturate, smoothstep }

pub const steps_per_second = 30
pub const step_seconds: F32 = 1.0 / steps_per_second

pub const fog_arrives = 2
pub const first_light = 36
pub const sunrise = 48
pub const fog_thins = 52
pub const fog_ends = 64
pub const sunset = 116
pub const length = 130

// The page opens as the fog arrives and the rows are forming.
pub const opening_time = 18

pub fn time_at(step: Int) -> F32 { F32(step % (length * steps_per_second)) / steps_per_second }

// How much fog the sea is sending, from 0 to 1.
pub fn fogginess(time: F32) -> F32 {
  smoothstep(0, fog_arrives, time) * smoothstep(fog_ends, fog_thins, time)
}

// How many seconds of full fog the time from `start` to `end` is worth, once the fog has arrived.
pub fn fog_seconds(start: F32, end: F32) -> F32 {
  if start < end { fog_seconds_by(end) - fog_seconds_by(start) } else { 0 }
}

// The second term is the area under the curve by which `fogginess` falls.
fn fog_seconds_by(time: F32) -> F32 {
  thinned = saturate((time - fog_thins) / (fog_ends - fog_thins))
  min(time, fog_thins) + (thinned - thinned.powi(3) + thinned.powi(4) / 2) * (fog_ends - fog_thins)
}

// The clock hurries through the night and lingers before dawn. Each pair is a time and its hour.
const hours: [(F32, F32); _] = [
  (0, 0),
  (8, 4),
  (sunrise, 6),
  (fog_ends, 7.5),
  (sunset, 18),
  (length, 24),
]

pub fn clock(time: F32) -> Text {
  next = hours.find_where(((start, _)) => time < start) else panic("the day has ended")
  ((start, start_hour), (end, end_hour)) = (hours[next - 1], hours[next])
  hour = mix(start_hour, end_hour, (time - start) / (end - start))
  minutes = (hour * 12).to_int_clamped() * 5
  "{(minutes / 60).zero_pad(2)}:{(minutes % 60).zero_pad(2)}"
}

expect clock(0) == "00:00" and clock(28) == "05:00" and clock(sunrise) == "06:00"
expect clock(time_at(length * steps_per_second - 1)) == "23:55"
expect time_at(length * steps_per_second) == 0
expect every step in 1..length * steps_per_second { time_at(step) > 0 }

test "the fog that's foreseen is the sum of what each step brings" {
  (start, end) = (fog_arrives + each(0..10) * 7, fog_arrives + each(0..18) * 4)
  var sent: F32 = 0
  for step in start * steps_per_second..end * steps_per_second {
    sent += fogginess(time_at(step) + step_seconds / 2) * step_seconds
  }

  expect fog_seconds(F32(start), F32(end)).is_near(sent, 0.01)
}
