// Measuring the page as it's drawn.
import page
import shading { Vec2, vec2 }
import ./berth { Layout }
import ./clearing { Area, Pixels }

// The sand fills the window.
pub fn window_size() -> Vec2 {
  sand = area_of("#sand") else panic("the sand is always drawn")
  sand.size().max(vec2(1, 1))
}

// This is none unless the card is showing.
pub fn measure() -> Layout? {
  // However far the card has moved, its space is kept at the end of the <aside>.
  (card, corner) = (try card_area(), try area_of("aside")?.high)
  Layout {
    window: window_size(),
    home: Area { low: corner - card.size(), high: corner },
    title: try area_of("header"),
    dial: try area_of(".dial"),
    toolbar: try area_of(".toolbar"),
    footer: try area_of("footer"),
    journal: area_of(".journal"),
  }
}

// The sand hears the card's presses, so that a pinch, the wheel and Send's tap work through it.
pub fn is_on_card(pixel: Vec2) -> Bool { card_area() is some(card) and card.has(pixel) }

fn card_area() -> Area<Pixels>? { area_of(".card") }

fn area_of(selector: Str) -> Area<Pixels>? {
  rect = try page.rect(selector)
  low = vec2(F32(rect.x), F32(rect.y))
  Area { low, high: low + vec2(F32(rect.width), F32(rect.height)) }
}
