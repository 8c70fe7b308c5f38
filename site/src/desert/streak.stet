// The fog that one beetle has lately drunk from, as it blows away. No rule depends on it.
import shading { Vec2 }
import ./air { Air, ParcelId }

// This many parcels reach over 11 units downwind, even when they pass corner to corner.
const most_sips = 16

// The drops that were taken from a parcel, as the fog's sheet slid `from` one place `to` another
// under the beetle. Both are places on the sheet.
pub data Sip { parcel: ParcelId, from: Vec2, to: Vec2, drops: Int }

pub type Streak { sips: List<Sip> = [] }

pub fn Streak.new() -> Streak { Streak {} }

pub fn Streak.add(edit self, parcel: ParcelId, on_sheet: Vec2, drops: Int) {
  if @sips.last()?.parcel != parcel {
    if @sips.size == most_sips { _ = @sips.remove(0) }
    @sips.push(Sip { parcel, from: on_sheet, to: on_sheet, drops: 0 })
  }

  edit sip = @sips[@sips.size - 1]
  sip.to = on_sheet
  sip.drops += drops
}

// The sips that the weather hasn't yet made good, each with no more drops than its parcel lacks.
pub fn Streak.still_dry(self, sky: Air) -> List<Sip> {
  @sips
    .map(sip => Sip { ..sip, drops: min(sip.drops, sky.lack_in(sip.parcel)) })
    .filter(sip => sip.drops > 0)
}
