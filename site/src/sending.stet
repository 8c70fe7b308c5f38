// Send, which has the next tap pick a spot for the watched beetle, and the excuse that may follow.
import shading { Vec2 }
import ./card_words { why_it_stayed }
import ./session
import ./watching

const time_to_read = 8s

var is_pressed = false

// The beetles that have been sent, and whose excuses haven't yet had their time on the card.
var sent_ids: List<Int> = []

// Whether the next tap picks a spot.
pub live is_aiming = @is_pressed and watching.watched is not none

pub live excuse = if watching.watched is some(beetle) and @sent_ids.has(beetle.id) {
  why_it_stayed(beetle)
} else {
  none
}

// This goes by the viewer's clock, since the world's may be hurried.
task forget_excuse {
  run while @excuse is not none and session.pace != :paused
  restart on watching.watched_id, @sent_ids, @excuse

  await sleep(time_to_read)
  @sent_ids.retain(id => id != watching.watched_id)
}

// The sand takes the focus, so that the keyboard's cursor is ready.
pub fn toggle_aiming() {
  @is_pressed = not @is_pressed
  if @is_pressed { Window.focus("sand") }
}

pub fn stop_aiming() { @is_pressed = false }

pub fn send(to: Vec2) {
  id = watching.watched_id else return
  session.send(id, to)
  @sent_ids.push(id)
  stop_aiming()
}
