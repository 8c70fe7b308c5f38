import ../shapes
import ./day
import ./dunes { Dunes }
import ./field
import ./wind { Wind }
import ./world { World }

test "a streak lies only on fog that a field with no beetles would have more of" {
  set_time_limit(5m)
  var crowded = World(1), empty = World.on(Dunes(1), Wind(0.2), 0, 1), sips = 0
  for second in 1..day.length + 20 {
    if second % 9 == 0 {
      crowded.turn_wind(F32(second))
      empty.turn_wind(F32(second))
    }

    crowded.run_for(1)
    empty.run_for(1)
    (sky, breeze) = (crowded.habitat.air, crowded.habitat.wind)
    expect sky.undrunk == empty.habitat.air.fog
    for beetle in crowded.beetles.filter(beetle => beetle.body.activity is :drinking) {
      for sip in beetle.streak.still_dry(sky) {
        expect 0 < sip.drops <= empty.habitat.air.fog[sip.parcel] - sky.fog[sip.parcel]
        expect (sip.to + breeze.drift - beetle.body.at).length() < 18
        expect breeze.parcel_at(sip.from.mix(sip.to, 0.5) + breeze.drift) == sip.parcel
        sips += 1
      }
    }
  }

  expect sips > 100_000
}

test "at 05:30, each beetle that has stood on a crest for a second has 4 units of unbroken streak" {
  set_time_limit(5m)
  var world = World(1)
  world.run_for(37)
  earlier = copy world.beetles
  world.run_for(1)
  (sand, breeze) = (world.habitat.dunes, world.habitat.wind)
  row = world.beetles.filter(
    beetle => beetle.body.activity is :drinking
      and earlier[beetle.id].body.activity is :drinking
      and earlier[beetle.id].body.at == beetle.body.at
      and sand.height_at(beetle.body.at) > 3
      and field.has(beetle.body.at + breeze.downwind * 4)
  )

  expect row.size > 200
  for beetle in row {
    sips = beetle.streak.still_dry(world.habitat.air)
    for quarters in 0..=16 {
      on_sheet = beetle.body.at + breeze.downwind * (F32(quarters) / 4) - breeze.drift
      expect sips.any(sip => shapes.to_segment(on_sheet, sip.from, sip.to) < 0.25)
    }
  }
}
