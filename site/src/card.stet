// The card that tells of the watched beetle.
import icons { Icon }
import ./card_words { doing, thought }
import ./desert/body
import ./picture/thoughts { Ring }
import ./sending
import ./sight
import ./watching

pub view Card(on.finger_on_send: Bool) {
  beetle = watching.watched else return
  usual_words = if sending.is_aiming { "Pick the spot to send it to." } else { thought(beetle) }

  <section
    class="panel card"
    class.aiming={sending.is_aiming}
    style.left="{sight.card_offset.x}px"
    style.top="{sight.card_offset.y}px"
  >
    <p><strong>{doing(beetle)}</strong></p>
    <p class="thought">{sending.excuse else usual_words}</p>
    <label>"Water" <meter value={F64(beetle.body.water) / body.most_water}></meter></label>
    <label>"Food" <meter value={F64(beetle.body.food) / body.most_food}></meter></label>
    <button
      aria-pressed={sending.is_aiming}
      on.click={sending.toggle_aiming()}
      on.pointerdown={on.finger_on_send(event.touch)}
      on.pointerup={on.finger_on_send(false)}
      on.pointercancel={on.finger_on_send(false)}
    >
      <Icon name={icons.map_pin}/>"Send"
    </button>
    <ul class="key" aria-label="What the rings mean">
      for ring in Ring.all {
        <li>
          <svg viewBox="-6 -6 12 12" aria-hidden="true"><circle r="4.5" stroke={ring.shown}/></svg>
          {ring.meaning}
        </li>
      }
    </ul>
  </section>
}
