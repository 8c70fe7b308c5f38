import shading { vec2 }

fn area(left: F32, top: F32, right: F32, bottom: F32) -> Area<Pixels> {
  Area { low: vec2(left, top), high: vec2(right, bottom) }
}

// The panels as Chromium lays them out, with two or three lines of the beetle's thoughts.
fn layout_in(window: Vec2, is_tall: Bool) -> Layout {
  (right, half) = (12 + min(272, window.x - 134), min(266, window.x / 2 - 11))
  Layout {
    window,
    home: area(12, 104, right, if is_tall { 295 } else { 277 }),
    title: area(12, 12, right, 96),
    dial: area(window.x - 115, 12, window.x - 12, 116),
    toolbar: area(window.x / 2 - half, window.y - 73, window.x / 2 + half, window.y - 12),
    footer: area(8, window.y - 101, window.x - 8, window.y - 12),
    journal: none,
  }
}

test "from 390 by 664 up, either way round, the card finds a way off a beetle anywhere" (
  wider: u8,
  taller: u8,
  is_upright: Bool,
  is_tall: Bool,
) {
  least = if is_upright { vec2(390, 664) } else { vec2(664, 390) }
  window = least + vec2(F32(wider), F32(taller)) * 6
  layout = layout_in(window, is_tall)

  // This is a beetle's size when the field just fills the window's width.
  reach = 1.5 * window.x / 120
  var berth = Berth.under_title
  for k in 0..40 * 40 {
    beetle = Area<Pixels>.around(vec2(F32(k % 40), F32(k / 40)) / 39 * window, reach)
    berth = layout.make_way(berth, beetle)
    card = layout.card_at(berth)
    expect not [beetle, layout.title, layout.dial, layout.toolbar].any(
      other => other.overlaps(card)
    )
    expect min(card.low.x, card.low.y) >= 0 and card.high.max(window) == window
  }
}

test "the card goes right on a phone's side, down on an upright one, and nowhere in a tiny window" {
  beetle = Area<Pixels>.around(vec2(40, 150), 7)
  berths = [vec2(664, 390), vec2(390, 664), vec2(454, 320)].map(window => {
    layout_in(window, false).make_way(:under_title, beetle)
  })

  expect berths == [:under_dial, :over_toolbar, :under_title]
}
