// The sand as it's shown. The world takes each stroke at once, so that the frame rate and the pace
// can't change what it does, and only the picture is seen to pour.
import shading { exp, mix }
import ../desert/dunes { Dunes }

// The sand that's shown closes on the world's at this rate a second, and so is all but there when
// the pouring ends.
const pour_rate: F32 = 7
const pour_seconds = 0.6

pub type Pouring { pub readonly heights: List<F32> = [], edits: Int? = none, seconds_left: F32 = 0 }

pub fn Pouring.new() -> Pouring { Pouring {} }

// Returns false if nothing has moved.
pub fn Pouring.follow(edit self, sand: Dunes, seconds: F32) -> Bool {
  if @edits == sand.edits and @seconds_left <= 0 { return false }
  if @edits is some(seen) and seen != sand.edits { @seconds_left = pour_seconds }
  @edits = sand.edits
  @seconds_left -= seconds
  if @seconds_left <= 0 {
    @heights = sand.heights
  } else {
    share = 1 - exp(seconds * -pour_rate)
    for cell in 0..@heights.size {
      @heights[cell] = mix(@heights[cell], sand.heights[cell], share)
    }
  }

  true
}

test "a ridge is seen to rise, and ends just as the world has it" {
  var sand = Dunes.shaped(_ => 0), shown = Pouring()
  expect shown.follow(sand, 0.1) and not shown.follow(sand, 0.1)

  middle = shading.vec2(60, 37)
  _ = sand.sculpt(dunes.Stroke { from: middle, to: middle, raises: true })
  expect shown.follow(sand, 0.1) and shown.heights.max() is some(top) and 3 < top < 4
  while shown.follow(sand, 0.1) {}
  expect shown.heights == sand.heights
}
