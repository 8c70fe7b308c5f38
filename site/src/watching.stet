// Following one beetle, and a card that says what it has in mind.
import browser
import icons { Icon }
import page
import shading { Vec2, vec2 }
import ./berth { Berth, Layout }
import ./camera
import ./clearing { Area }
import ./desert/beetle { Beetle }
import ./desert/body
import ./desert/errand { Excuse }
import ./desert/stances
import ./picture/thoughts { Ring }
import ./session

const pick_radius = 4.0
const time_to_read = 8s

var watched_id: Int? = none
var is_send_pressed = false

// Where the card is, and how many pixels that is from its place under the title.
var berth = Berth.under_title
var card_offset = Vec2.zero()

// The beetles that have been sent, and whose excuses haven't yet had their time on the card.
var sent_ids: List<Int> = []

pub live watched = session.trial.mine.beetles.first_where(beetle => beetle.id == @watched_id)

// Whether the next tap picks a spot. The watching also ends if the beetle dies.
pub live is_aiming = @is_send_pressed and @watched is not none

live excuse = if @watched is some(beetle) and @sent_ids.has(beetle.id) {
  why_it_stayed(beetle)
} else {
  none
}

// This goes by the viewer's clock, since the world's may be hurried.
task forget_excuse {
  run while @excuse is not none and session.pace != :paused
  restart on @watched_id, @sent_ids, @excuse

  await sleep(time_to_read)
  @sent_ids.retain(id => id != @watched_id)
}

// Watches the beetle that's nearest to a place. If none is near, the camera pulls back.
pub fn pick(at: Vec2) {
  stop_aiming()
  picked = session.trial.mine.beetles
    .filter(beetle => beetle.pose.depth < 1 and (beetle.body.at - at).length() < pick_radius)
    .min_by(beetle => (beetle.body.at - at).length())?.id
  if picked != @watched_id { (@berth, @card_offset) = (:under_title, Vec2.zero()) }
  @watched_id = picked
  if @watched_id is none { camera.pull_back() } else { camera.close_in() }
}

// The view keeps the beetle in sight if it can, and otherwise the card makes way.
pub fn steer_camera(seconds: F32) {
  (width, height) = Window.size()
  window = vec2(F32(width), F32(height)).max(vec2(1, 1))
  camera.glide(@watched?.body.at, window, seconds)
  (at, layout) = (@watched?.body.at else return, measure_layout(window) else return)
  @berth = layout.keep(@berth)

  // The view leaves a pixel to spare, so that a beetle which it has cleared never moves the card.
  card = layout.card_at(@berth).grown(1)
  camera.keep_in_sight(at, other_panels() + [card], window)
  camera.skirt(at, card, window)
  @berth = layout.make_way(@berth, camera.pixels_of(at, window))
  @card_offset = layout.card_at(@berth).low - layout.home.low
}

// With the card, these hold every panel and line of text that's over the sand.
fn other_panels() -> List<Area> {
  ["header", "footer", ".dial", ".journal"].filter_map(area_of)
}

// However far the card is offset, its space is kept at the end of the <aside>.
fn measure_layout(window: Vec2) -> Layout? {
  (card, corner) = (try area_of(".card"), try area_of("aside")?.high)
  Layout {
    window,
    home: Area { low: corner - (card.high - card.low), high: corner },
    title: try area_of("header"),
    dial: try area_of(".dial"),
    toolbar: try area_of(".toolbar"),
    journal: area_of(".journal"),
  }
}

fn area_of(selector: Str) -> Area? {
  rect = try page.rect(selector)
  low = vec2(F32(rect.x), F32(rect.y))
  Area { low, high: low + vec2(F32(rect.width), F32(rect.height)) }
}

// The sand hears the card's presses, so that a pinch, the wheel and Send's tap work through it.
pub fn is_on_card(event: PointerEvent) -> Bool {
  card = page.rect(".card") else return false
  0.0 <= event.client_x - card.x <= card.width and 0.0 <= event.client_y - card.y <= card.height
}

pub fn stop() { @watched_id = none }

pub fn resume(id: Int) { @watched_id = id }

// The sand takes the focus, so that the keyboard's cursor is ready.
fn toggle_aiming() {
  @is_send_pressed = not @is_send_pressed
  if @is_send_pressed { Window.focus("sand") }
}

pub fn stop_aiming() { @is_send_pressed = false }

pub fn send(to: Vec2) {
  id = @watched_id else return
  session.send(id, to)
  @sent_ids.push(id)
  stop_aiming()
}

pub view Card(on.hold_send: Bool) {
  beetle = @watched else return

  <section
    class="panel card"
    class.aiming={@is_aiming}
    style.left="{@card_offset.x}px"
    style.top="{@card_offset.y}px"
  >
    <p><strong>{doing(beetle)}</strong></p>
    <p class="thought">
      {@excuse else if @is_aiming { "Pick the spot to send it to." } else { thought(beetle) }}
    </p>
    <label>"Water" <meter value={F64(beetle.body.water) / body.most_water}></meter></label>
    <label>"Food" <meter value={F64(beetle.body.food) / body.most_food}></meter></label>
    <button
      aria-pressed={@is_aiming}
      on.click={toggle_aiming()}
      on.pointerdown={on.hold_send(event.touch)}
      on.pointerup={on.hold_send(false)}
      on.pointercancel={on.hold_send(false)}
    >
      <Icon name={icons.map_pin}/>"Send"
    </button>
    <ul class="key" aria-label="What the rings mean">
      for ring in Ring.all {
        <li>
          <svg viewBox="-6 -6 12 12" aria-hidden="true"><circle r="4.5" stroke={ring.shown}/></svg>
          {ring.meaning}
        </li>
      }
    </ul>
  </section>
}

fn doing(beetle: Beetle) -> Text {
  match beetle.body.activity {
    :drinking =>
      "Drinking {(beetle.pose.flow.to_int_clamped() / 10 * 10).with_commas()} drops a second"
    :climbing(_) => "Walking to a better stance"
    :foraging => "Looking for a seed"
    :feeding => "Eating a seed"
    :buried => "Resting under the sand"
  }
}

fn thought(beetle: Beetle) -> Text {
  if beetle.errand is some(:to_weigh(_)) { return "It will weigh your spot when time moves on." }
  if beetle.body.activity is :climbing(trip) {
    return "It expects to gain {trip.gain.with_commas()} drops, and has spent {trip.spent.with_commas()}."
  }

  if beetle.body.activity is not :drinking { return "" }
  if beetle.offers.is_empty() { return "It's looking around." }
  better = beetle.offers.filter(offer => offer.gain > 0)
  best = stances.best_of(better) else return "It sees nowhere better."

  // It stayed, so if the walk was worth its cost, it must have been too dry for it.
  cost = best.cost.with_commas()
  reason = if best.gain > best.cost {
    "it hadn't the {cost} for the walk"
  } else {
    "the walk would cost {cost}"
  }

  "It passed up a gain of {best.gain.with_commas()} drops, as {reason}."
}

// These are in the past tense, so they stay true whatever the beetle does next.
fn why_it_stayed(beetle: Beetle) -> Text? {
  match try beetle.errand {
    :to_weigh(_) | :under_way => none
    :cut_short => "It stopped short of your spot, as the walk was costing too much."
    :refused(excuse, false) => "It didn't go, as {words_for(excuse)}."
    :refused(excuse, true) => "It kept its course, as {words_for(excuse)}."
  }
}

fn words_for(excuse: Excuse) -> Text {
  match excuse {
    :taken => "the spot is taken by another beetle"
    :too_late => "it's too late to catch today's fog there"
    :full => "it had no room for more water"
    :too_far => "it hadn't the patience for so long a walk"
    :no_gain => "it expected to gain no water there"
    :too_dear(gain, cost) =>
      "it would gain {gain.with_commas()} drops and spend {cost.with_commas()} walking"
    :too_dry(cost) => "it hadn't the {cost.with_commas()} drops for the walk"
  }
}
