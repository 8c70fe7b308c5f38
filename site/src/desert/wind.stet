// The wind, and the fog that it carries.
//
// The fog's parcels form one sheet, which slides over the field and wraps around out of sight.
// Nothing has to be copied from cell to cell, so the dry streak that a beetle carves stays sharp
// in any direction, and bends when the wind turns.
import math { pi, tau }
import shading { Vec2, clamp, direction, modulo, noise, round, smoothstep, vec2 }
import ./air { Air, ParcelId }
import ./day
import ./dice { Dice }
import ./field

pub const speed = 5.0
pub const sheet_size = vec2(air.columns, air.rows)

const sheet_corner = (field.size - sheet_size) / 2
const turn_per_step = 1.5 * day.step_seconds

// Each step, the weather acts on one in this many of the sheet's rows.
const steps_per_sweep = 12

// The fog bank is deep, so at each sweep it makes good this share of what a parcel has lost.
const mending = 0.085

// Angles say where the wind blows to, in radians clockwise from the east. `drift` is how far the
// sheet has slid since midnight.
pub type Wind {
  pub readonly angle: F32,
  pub wanted_angle: F32,
  pub readonly downwind: Vec2,
  pub readonly drift: Vec2 = Vec2.zero(),
}

pub fn Wind.new(angle: F32) -> Wind {
  Wind { angle, wanted_angle: angle, downwind: direction(angle) }
}

// The shortest turn from one angle to another.
pub fn turn_between(from: F32, to: F32) -> F32 { modulo(to - from + pi, tau) - pi }

// How far the wind veers at the midnight that falls on a step. It has dice of its own, since all
// that a viewer does changes how often the beetles roll theirs.
pub fn veer(seed: u32, step: Int) -> F32 {
  var dice = Dice(seed +% u32.wrap(step))
  dice.between(-0.2, 0.2)
}

// The compass point that a wind comes from.
pub fn quarter(angle: F32) -> Text {
  ["W", "NW", "N", "NE", "E", "SE", "S", "SW"][round(angle / tau * 8).to_int_clamped().floor_mod(8)]
}

pub fn Wind.blow(edit self, edit sheet: Air, step: Int) {
  time = day.time_at(step)
  @angle += clamp(turn_between(@angle, @wanted_angle), -turn_per_step, turn_per_step)
  @downwind = direction(@angle)

  // The sheet is empty at midnight, so it can jump back unseen, before its place loses precision.
  @drift = if time == 0 { Vec2.zero() } else { @drift + @downwind * (speed * day.step_seconds) }
  for row in step % steps_per_sweep..air.rows by steps_per_sweep {
    for column in 0..air.columns { @renew(edit sheet, column, row, time) }
  }
}

// The parcel that's passing over a place.
pub fn Wind.parcel_at(self, at: Vec2) -> ParcelId {
  on_sheet = wrap(at - @drift)
  on_sheet.y.to_int_clamped(0, air.rows - 1) * air.columns
    + on_sheet.x.to_int_clamped(0, air.columns - 1)
}

fn wrap(at: Vec2) -> Vec2 { vec2(modulo(at.x, sheet_size.x), modulo(at.y, sheet_size.y)) }

// A parcel that's off the field is replaced by fresh sea air. One that's over it mends slowly.
fn Wind.renew(self, edit sheet: Air, column: Int, row: Int, time: F32) {
  parcel = row * air.columns + column
  at = sheet_corner + wrap(vec2(F32(column), F32(row)) + 0.5 + @drift - sheet_corner)
  bank = round(@bank_at(at, time) * air.thickest)
  share: F32 = if not field.has(at) { 1 } else if time > day.fog_thins { 0.2 } else { mending }
  sheet.weather(parcel, mend(sheet.fog[parcel], bank, share))
  sheet.weather_undrunk(parcel, mend(sheet.undrunk[parcel], bank, share))
}

fn mend(now: air.Thickness, bank: F32, share: F32) -> air.Thickness {
  (F32(now) + (bank - F32(now)) * share).to_int_clamped(0, air.thickest)
}

// How thick the fog would be with no beetles in it, from 0 to 1. Its billows travel with the wind.
fn Wind.bank_at(self, at: Vec2, time: F32) -> F32 {
  if time >= day.fog_ends { return 0 }
  billow = noise((at - @drift) * 0.055)
  @front_at(at + @downwind * (billow * 16 - 8), time) * (0.62 + billow * 0.38)
}

// How far the fog has rolled in over a place, from 0 to 1.
pub fn Wind.front_at(self, at: Vec2, time: F32) -> F32 {
  front = (time - day.fog_arrives) * speed * 1.8 - 62
  smoothstep(front, front - 14, (at - field.center).dot(@downwind)) * day.fogginess(time)
}
