// The places where Watch's card can be, and its moves between them.
import shading { Vec2, vec2 }
import ./clearing { Area, Pixels }

pub type Berth = under_title | under_dial | over_toolbar

const gap_under_dial = 5

// This holds the card at its tallest, over the last day's line and two lines of help.
const room_over_toolbar = 266

// `home` is the card where the style sheet puts it, under the title. The footer holds the toolbar
// and the lines of text above it.
pub data Layout {
  window: Vec2,
  home: Area<Pixels>,
  title: Area<Pixels>,
  dial: Area<Pixels>,
  toolbar: Area<Pixels>,
  footer: Area<Pixels>,
  journal: Area<Pixels>?,
}

// With the card, these hold every panel and line of text that's over the sand.
pub fn Layout.still_panels(self) -> List<Area<Pixels>> {
  [some(@title), some(@footer), some(@dial), @journal].filter_map(panel => panel)
}

pub fn Layout.card_at(self, berth: Berth) -> Area<Pixels> {
  size = @home.size()
  low = match berth {
    :under_title => return @home
    :under_dial => vec2(@dial.high.x - size.x, @dial.high.y + gap_under_dial)
    :over_toolbar => vec2(@home.low.x, @toolbar.low.y - room_over_toolbar)
  }

  Area { low, high: low + size }
}

pub fn Layout.offset_of(self, berth: Berth) -> Vec2 { @card_at(berth).low - @home.low }

// The card may always be under the title, even in a window that's too small for it.
fn Layout.has_room(self, berth: Berth) -> Bool {
  (card, window) = (@card_at(berth), Area<Pixels> { low: Vec2.zero(), high: @window })
  berth == :under_title
    or (window.has(card.low)
      and window.has(card.high)
      and not [@title, @dial, @toolbar].any(panel => panel.overlaps(card))
      and not (@journal is some(journal) and journal.overlaps(card)))
}

// A berth is lost if the window shrinks, or the journal opens over it.
pub fn Layout.keep(self, berth: Berth) -> Berth {
  claim @has_room(result)
  claim if @has_room(berth) { result == berth }

  if @has_room(berth) { berth } else { :under_title }
}

// The card moves right out of the space that it was in, so that a walker doesn't chase it.
pub fn Layout.make_way(self, from: Berth, beetle: Area<Pixels>) -> Berth {
  spec left = @card_at(from)
  spec taken = @card_at(result)

  // It moves only when it's in the way, and only to where it isn't.
  claim result == from or (left.overlaps(beetle) and not taken.overlaps(beetle))

  // It never moves onto the title, the dial or the toolbar, unless its home is on them.
  claim result == from
    or result == :under_title
    or not (@title.overlaps(taken) or @dial.overlaps(taken) or @toolbar.overlaps(taken))

  // It stays over the beetle only if there's nowhere else to go.
  claim if taken.overlaps(beetle) {
    every other: Berth {
      not @has_room(other) or @card_at(other).overlaps(beetle) or @card_at(other).overlaps(left)
    }
  }

  card = @card_at(from)
  if not card.overlaps(beetle) { return from }
  Berth.all.first_where(to => {
    @has_room(to) and not @card_at(to).overlaps(beetle) and not @card_at(to).overlaps(card)
  }) else from
}
