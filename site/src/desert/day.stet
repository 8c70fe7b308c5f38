// The desert's timetable. A time of day is in seconds since midnight.
import shading { mix, smoothstep }

pub const steps_per_second = 30
pub const step_seconds: F32 = 1.0 / steps_per_second

pub const fog_arrives = 2
pub const first_light = 36
pub const sunrise = 48
pub const fog_thins = 52
pub const fog_ends = 64
pub const sunset = 116
pub const length = 130

pub fn time_at(step: Int) -> F32 { F32(step % (length * steps_per_second)) / steps_per_second }

// How much fog the sea is sending, from 0 to 1.
pub fn fogginess(time: F32) -> F32 {
  smoothstep(0, fog_arrives, time) * smoothstep(fog_ends, fog_thins, time)
}

// The beetles know when the fog will have gone, so a late walk has less time to pay for itself.
pub fn fog_seconds_left(time: F32) -> F32 { max(fog_ends - time, 0) }

// The clock hurries through the night and lingers before dawn. Each pair is a time and its hour.
const hours: [(F32, F32); _] = [
  (0, 0),
  (8, 4),
  (sunrise, 6),
  (fog_ends, 7.5),
  (sunset, 18),
  (length, 24),
]

pub fn clock(time: F32) -> Text {
  next = hours.find_where(((start, _)) => time < start) else panic("the day has ended")
  ((start, start_hour), (end, end_hour)) = (hours[next - 1], hours[next])
  hour = mix(start_hour, end_hour, (time - start) / (end - start))
  minutes = (hour * 12).to_int_clamped() * 5
  "{(minutes / 60).zero_pad(2)}:{(minutes % 60).zero_pad(2)}"
}

expect clock(0) == "00:00" and clock(28) == "05:00" and clock(sunrise) == "06:00"
expect clock(time_at(length * steps_per_second - 1)) == "23:55"
expect time_at(length * steps_per_second) == 0
expect every step in 1..length * steps_per_second { time_at(step) > 0 }
