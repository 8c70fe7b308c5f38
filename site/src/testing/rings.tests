// The rings that Watch draws. There are two ways to find the gold one around the watched beetle:
// - `scan_for_ring` is for a camera that has closed in. It needs no guess, and fails unless it
//   finds a large, round ring.
// - `trace_ring` is for one that's far out or still closing in. It needs a guess, and takes a ring
//   that's tiny, or has gaps where others cross it.
import shading { Vec2, vec2 }
import test_tabs { BoundingBox, BrowserTab, TestColor, css }
import ./pixels { field_color, is_like, look, pixel_color }
import ./tabs { is_in_window, window_of }
import ./views { View }

// The color of the ring that the card's key shows beside a word.
pub fn color_in_key(tab: BrowserTab, word: Str) -> TestColor {
  row = tab.texts(css(".key li")).find_where(line => line.starts_with(word))
    else panic("the key has no {word}")
  hex = tab.attribute(css(".key li:nth-child({row + 1}) circle"), "stroke")
    else panic("it has no color")
  number = hex[1..].parse_digits(16) else panic("its color isn't in hex")
  TestColor { r: number >> 16, g: (number >> 8) & 255, b: number & 255 }
}

// Whether the sand has a ring of this color around a place, both east and south of it.
pub fn has_ring(tab: BrowserTab, view: View, center: Vec2, radius: F32, color: TestColor) -> Bool {
  [vec2(1, 0), vec2(0, 1)].all(outward => {
    is_like(field_color(tab, center + outward * radius, view), color)
  })
}

// ## The gold ring

// It's in pixels.
pub data Circle { center: Vec2, radius: F32 }

pub fn Circle.box(self) -> BoundingBox {
  (corner, side) = (@center - @radius, F64(@radius * 2))
  BoundingBox { x: F64(corner.x), y: F64(corner.y), width: side, height: side }
}

// Whether all of a ring is in the window, and under no panel or line of text.
pub fn is_in_sight(tab: BrowserTab, ring: Circle) -> Bool {
  is_in_window(tab, ring.box())
    and not tab.bounding_boxes(css(".panel, footer > p")).any(panel => panel.overlaps(ring.box()))
}

// Draws a frame, and searches it from the middle outward, as each pixel is slow to read.
pub fn scan_for_ring(tab: BrowserTab, after: Duration = 250ms) -> Circle {
  look(tab, after: after)
  (width, height) = size_in_pixels(tab)
  for row in outward(height / 2, height).filter(y => (y - height / 2) % 16 == 0) {
    (west, east) = two_crossings(outward(width / 2, width), x => is_gold(tab, x, row)) else continue
    column = (west + east) / 2
    (north, south) = two_crossings(outward(row, height), y => is_gold(tab, column, y)) else continue
    ring = Circle {
      center: vec2(F32(west + east), F32(north + south)) / 2 + 0.5,
      radius: F32(south - north) / 2 + 0.5,
    }

    if ((vec2(F32(west), F32(row)) - ring.center).length() - ring.radius).abs() < 2 {
      tab.set_gpu_drawing(false)
      return ring
    }
  }

  panic("no whole ring is in the window")
}

fn outward(middle: Int, limit: Int) -> List<Int> {
  List.filled_by(limit, k => k).sorted_by(k => (k - middle).abs())
}

// The first two places that pass a test and are well apart, with the lesser first.
fn two_crossings(places: [Int], is_on_ring: fn(Int) -> Bool) -> (Int, Int)? {
  index = try places.find_where(place => is_on_ring(place))
  first = places[index]
  second = try places[index..].first_where(place => (place - first).abs() > 8 and is_on_ring(place))
  (min(first, second), max(first, second))
}

// Draws a frame, and follows the gold that's nearest to a guess.
pub fn trace_ring(tab: BrowserTab, guess: Vec2, after: Duration = 250ms) -> Circle {
  look(tab, after: after)
  (width, height) = size_in_pixels(tab)
  first = List
      .filled_by(width * (height / 4), k => (k % width, k / width * 4))
      .sorted_by(((x, y)) => (vec2(F32(x), F32(y)) - guess).length_squared())
      .first_where(((x, y)) => is_gold(tab, x, y))
    else panic("no ring is in the window")

  var tried = Set<(Int, Int)>(), untraced: List<(Int, Int)> = [first]
  var low = vec2(F32(width), F32(height)), high = Vec2.zero()
  while untraced.pop() is some((x, y)) {
    (low, high) = (low.min(vec2(F32(x), F32(y))), high.max(vec2(F32(x), F32(y)) + 1))
    for across in max(x - 2, 0)..min(x + 3, width) {
      for down in max(y - 2, 0)..min(y + 3, height) {
        if tried.has((across, down)) { continue }
        tried.add((across, down))
        if is_gold(tab, across, down) { untraced.push((across, down)) }
      }
    }
  }

  tab.set_gpu_drawing(false)
  Circle { center: (low + high) / 2, radius: max(high.x - low.x, high.y - low.y) / 2 }
}

fn size_in_pixels(tab: BrowserTab) -> (Int, Int) {
  window = window_of(tab)
  (window.x.to_int_clamped(), window.y.to_int_clamped())
}

fn is_gold(tab: BrowserTab, x: Int, y: Int) -> Bool {
  is_like(pixel_color(tab, vec2(F32(x), F32(y))), TestColor { r: 254, g: 247, b: 158 })
}
