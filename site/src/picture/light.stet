// The light of the moon, the sun and the sky. Everything in the picture is lit by it.
import math { pi }
import shading {
  Rgb, Rgba, Vec2, Vec3, black, direction, gray, mix, rgb, saturate, sin, smoothstep,
}
import ../desert/day { sunrise, sunset }

// `beam` comes from the sun or the moon, and casts shadows. `sky` comes from all around, and `glow`
// from the horizon at twilight.
data Mood { time: F32, beam: Rgb, sky: Rgb, glow: Rgb = black }

const moonbeam = rgb(0.2, 0.3, 0.68)
const night_sky = rgb(0.035, 0.07, 0.24)

// The beam dies away just before sunrise and after sunset, while the moon and sun change places.
const moods: [Mood; _] = [
  Mood { time: 0, beam: moonbeam, sky: night_sky },
  Mood { time: 24, beam: moonbeam, sky: rgb(0.04, 0.08, 0.28), glow: rgb(0.02, 0.01, 0.04) },
  Mood { time: 37, beam: moonbeam * 0.9, sky: rgb(0.08, 0.11, 0.38), glow: rgb(0.22, 0.1, 0.25) },
  Mood { time: sunrise - 2, beam: black, sky: rgb(0.14, 0.17, 0.55), glow: rgb(1.1, 0.5, 0.5) },
  Mood { time: sunrise + 4, beam: rgb(2.2, 1.3, 0.65), sky: rgb(0.22, 0.25, 0.62) },
  Mood { time: 66, beam: rgb(1.7, 1.25, 0.8), sky: rgb(0.24, 0.27, 0.6) },
  Mood { time: 84, beam: rgb(1.5, 1.25, 0.95), sky: rgb(0.22, 0.25, 0.56) },
  Mood { time: 102, beam: rgb(1.65, 1.1, 0.65), sky: rgb(0.22, 0.24, 0.55) },
  Mood { time: sunset - 3, beam: rgb(2, 0.75, 0.3), sky: rgb(0.16, 0.16, 0.48) },
  Mood { time: sunset + 2, beam: black, sky: rgb(0.1, 0.12, 0.44), glow: rgb(0.8, 0.25, 0.3) },
  Mood { time: sunset + 9, beam: moonbeam, sky: night_sky },
  Mood { time: day.length, beam: moonbeam, sky: night_sky },
]

// The beam comes from the direction `bearing`, and falls by `rise` for each unit that it travels.
// `glow_side` is 1 when the twilight is in the east, and -1 when it's in the west. `night` runs
// from 0 to 1.
pub data Light {
  beam: Rgb,
  sky: Rgb,
  glow: Rgb,
  bearing: Vec2,
  rise: F32,
  glow_side: F32,
  night: F32,
}

pub fn Light.at(time: F32) -> Light {
  next = moods.find_where(mood => time < mood.time) else panic("the day has ended")
  (from, to) = (moods[next - 1], moods[next])
  blend = smoothstep(from.time, to.time, time)

  // This desert is south of the equator, so its sun passes through the north, at the top.
  progress = (time - (sunrise - 2)) / (sunset - sunrise + 4)
  is_sunlit = 0 <= progress <= 1
  Light {
    beam: from.beam.mix(to.beam, blend),
    sky: from.sky.mix(to.sky, blend),
    glow: from.glow.mix(to.glow, blend),
    bearing: direction(
      if is_sunlit { mix(-0.15, 0.15 - pi, smoothstep(0.15, 0.85, progress)) } else { -2.6 }
    ),
    rise: if is_sunlit { 0.08 + sin(progress * pi) * 0.56 } else { 0.5 },
    glow_side: if progress < 0.5 { 1 } else { -1 },
    night: smoothstep(sunrise + 4, 32, time) + smoothstep(sunset - 3, sunset + 8, time),
  }
}

pub fn Light.toward_source(self) -> Vec3 { Vec3.of(@bearing, @rise).normalize_or_zero() }

// How much of the beam clears a skyline that has this slope, from 0 to 1.
pub fn Light.clearing(self, skyline: F32) -> F32 { smoothstep(0.05, -0.05, skyline - @rise) }

// The light that falls on a surface, when `unshaded` of the beam reaches it.
pub fn Light.falling_on(self, normal: Vec3, unshaded: F32) -> Rgb {
  @beam * (saturate(normal.dot(@toward_source())) * unshaded)
    + @sky * (0.3 + normal.z * 0.7 + normal.xy().dot(@bearing) * @beam.b * 0.25)
    + @glow * saturate(0.25 + normal.x * @glow_side * 0.8)
}

// Eyes see little color at night. Without this, orange sand under a blue moon would be a dull gray.
pub fn Light.seen(self, color: Rgb) -> Rgb {
  color.mix(gray((color.r + color.g + color.b) / 3), @night * 0.8)
}

// What to multiply the ground by, where something small blocks this much of the beam.
pub fn Light.shadow(self, blocked: F32) -> Rgba {
  gray(1).mix(rgb(0.36, 0.36, 0.56), blocked * saturate(@beam.r + @beam.b * 0.5)).opaque()
}
