// The water in the air, counted in whole drops. The fog near the ground is cut into parcels, and
// other modules can only change them through these methods.

pub const columns = 144
pub const rows = 96
pub const parcel_count = columns * rows
pub const thickest = 500

pub type ParcelId = Int where 0 <= it < parcel_count
pub type Thickness = Int where 0 <= it <= thickest

// `arrived` counts every drop that the sea has sent. `vapor` counts every drop that has since
// evaporated or blown away, whether from the fog or from a beetle. `undrunk` is the fog as it would
// be with no beetles in it.
pub type Air {
  pub readonly fog: List<Thickness>,
  pub readonly undrunk: List<Thickness>,
  pub readonly arrived: Int,
  pub readonly vapor: Int = 0,
} where fog.size == parcel_count and undrunk.size == parcel_count

// Clear air, from which beetles have already taken `missing` drops.
pub fn Air.new(missing: Size = 0) -> Air {
  claim result.missing() == missing

  Air { fog: List.filled(parcel_count, 0), undrunk: List.filled(parcel_count, 0), arrived: missing }
}

// The drops that came from the sea and are now neither fog nor vapor. Beetles must hold them.
pub spec fn Air.missing(self) -> Int { @arrived - @fog.sum() - @vapor }

// The weather thickens a parcel with drops from the sea, or thins it into vapor.
pub fn Air.weather(edit self, parcel: ParcelId, thickness: Thickness) {
  claim @fog[parcel] == thickness
  claim @missing() == old @missing()

  change = thickness - @fog[parcel]
  if change > 0 { @arrived += change } else { @vapor -= change }
  @fog[parcel] = thickness
}

pub fn Air.weather_undrunk(edit self, parcel: ParcelId, thickness: Thickness) {
  @undrunk[parcel] = thickness
}

// How many more drops a parcel would have if no beetle had drunk from it.
pub fn Air.lack_in(self, parcel: ParcelId) -> Int { @undrunk[parcel] - @fog[parcel] }

// Removes as many of the wanted drops as a parcel has, and returns how many that was.
pub fn Air.collect(edit self, parcel: ParcelId, wanted: Size) -> Size {
  claim result == min(wanted, old @fog[parcel])
  claim @fog[parcel] == old @fog[parcel] - result
  claim every other in 0..parcel_count { other == parcel or @fog[other] == (old @fog)[other] }
  claim @missing() == old @missing() + result

  drops = min(wanted, @fog[parcel])
  @fog[parcel] -= drops
  drops
}

// Takes the water that a beetle has spent. It never turns back into fog.
pub fn Air.absorb(edit self, drops: Size) { @vapor += drops }
