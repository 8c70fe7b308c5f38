// Keeping the watched beetle in sight. `steer` has the whole rule, and the rest is its geometry.
import shading { Camera2d, Vec2 }
import ./berth { Berth, Layout }
import ./camera
import ./clearing { Area, FieldUnits, Pixels }
import ./desert/field
import ./panels
import ./watching

// This is how far a beetle's legs can reach from its middle, with a little to spare.
const beetle_radius = 1.5

// How much of a step aside the view takes at once. It goes from 0 to 1 in the first second of
// closing in, so that the view doesn't jump.
var firmness: F32 = 0

var berth = Berth.under_title
var last_layout: Layout? = none

// How many pixels the card is from its place under the title.
pub live card_offset = @last_layout.map(layout => layout.offset_of(@berth)) else Vec2.zero()

pub fn send_card_home() { @berth = :under_title }

pub fn close_in() {
  @firmness = 0
  camera.close_in()
}

// Runs on each frame. Each of its three stages does only what the ones before it have left undone.
pub fn steer(seconds: F32) {
  // First the camera glides, to bring the beetle to the middle of the window.
  window = panels.window_size()
  camera.glide(watching.watched?.body.at, window, seconds)
  @firmness = min(@firmness + seconds, 1)

  (beetle, layout) = (watching.watched?.body.at else return, panels.measure() else return)
  (@last_layout, @berth) = (layout, layout.keep(@berth))

  // Then the view steps aside from any panel that covers it. It leaves a pixel to spare by the
  // card, so that a beetle which it has cleared never moves that.
  card = layout.card_at(@berth).grown(1)
  all_panels = layout.still_panels() + [card]
  if @firmness < 1 {
    // While it's closing in, it only eases away. But it clears the card at once, if that takes no
    // more than the beetle's own width.
    step_aside(beetle, all_panels, window, share: @firmness)
    if card.overlaps(area_in_window(beetle, window)) {
      step_aside(beetle, [card], window, farthest: 2 * beetle_radius)
    }
  } else {
    // With no room between the panels, it zooms out. That ends at the opening zoom, if not before.
    while not step_aside(beetle, all_panels, window) and camera.is_closer_than_opening() {
      camera.zoom_out_a_little()
    }
  }

  // Last, if the card is still on the beetle, the card makes way.
  @berth = layout.make_way(@berth, area_in_window(beetle, window))
}

// Moves the view by a `share` of the shortest step that gets a beetle clear of some panels. Returns
// false if there's no such step, or none as short as `farthest`.
fn step_aside(
  beetle: Vec2,
  covering: [Area<Pixels>],
  window: Vec2,
  share: F32 = 1,
  farthest: F32 = F32.infinity(),
) -> ignorable Bool {
  view = camera.view_in(window)
  within = room_for(beetle, view).shared_with(Area.around(beetle, farthest))
  covers = covering.map(panel => area_on_field(panel, window).grown(beetle_radius))
  clear = clearing.nearest_clear(beetle, within, covers) else return false
  camera.push((beetle - clear) * share)
  true
}

// The places now in view where a step may put a beetle. A view that has room for the whole field
// doesn't step so far as to lose any of it.
fn room_for(beetle: Vec2, view: Camera2d) -> Area<FieldUnits> {
  Camera2d { top_left, size } = view
  room = Area<FieldUnits> { low: top_left, high: top_left + size }.grown(-beetle_radius)
  if size.max(field.size) != size { return room }
  room.shared_with(Area { low: beetle + top_left, high: beetle + top_left + size - field.size })
}

fn area_in_window(beetle: Vec2, window: Vec2) -> Area<Pixels> {
  Camera2d { top_left, size } = camera.view_in(window)
  Area.around((beetle - top_left) / size * window, beetle_radius / size.x * window.x)
}

fn area_on_field(panel: Area<Pixels>, window: Vec2) -> Area<FieldUnits> {
  Area { low: camera.place_under(panel.low, window), high: camera.place_under(panel.high, window) }
}
