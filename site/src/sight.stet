// Keeping the watched beetle in sight.
import shading { Vec2 }
import ./berth { Berth, Layout }
import ./camera
import ./panels
import ./watching

var berth = Berth.under_title
var last_layout: Layout? = none

// How many pixels the card is from its place under the title.
pub live card_offset = @last_layout.map(layout => layout.offset_of(@berth)) else Vec2.zero()

pub fn send_card_home() { @berth = :under_title }

// The view keeps the beetle in sight if it can, and otherwise the card makes way.
pub fn steer(seconds: F32) {
  window = panels.window_size()
  camera.glide(watching.watched?.body.at, window, seconds)
  (at, layout) = (watching.watched?.body.at else return, panels.measure() else return)
  @last_layout = layout
  @berth = layout.keep(@berth)

  // The view leaves a pixel to spare, so that a beetle which it has cleared never moves the card.
  card = layout.card_at(@berth).grown(1)
  camera.keep_in_sight(at, layout.still_panels() + [card], window)
  camera.skirt(at, card, window)
  @berth = layout.make_way(@berth, camera.pixels_of(at, window))
}
