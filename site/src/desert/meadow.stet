// The grass that grows in the hollows, and the seeds that it sheds.
import shading { Vec2, saturate }
import ./beds { Beds }
import ./day { step_seconds }
import ./dice { Dice }
import ./dunes { Dunes }
import ./field

pub const bites_per_seed = 8
pub const tuft_count = 56

const seed_count = 1500
const steepest_rest = 0.3

// `vigor` runs from 0 to 1. A tuft that's `moving_to` a place withers first, and then sprouts
// there.
pub data Tuft { at: Vec2, vigor: F32, moving_to: Vec2? = none }

// A seed with no bites left is gone, and its slot waits for a new one.
pub data Seed { at: Vec2, velocity: Vec2 = Vec2.zero(), bites: u8 = 0 }

pub type Meadow {
  pub readonly tufts: List<Tuft>,
  pub readonly seeds: List<Seed>,
  pub readonly beds: Beds = Beds(),
}
  // However the sand is sculpted, the field gets no more grass, and no more room for seeds.
  claim @tufts.size == 56 and @seeds.size == 1500

pub fn Meadow.new(dunes: Dunes, edit dice: Dice) -> Meadow {
  tufts = List.filled_by(tuft_count, _ => Tuft { at: low_place(dunes, edit dice), vigor: 1 })
  seeds = List.filled_by(seed_count, k => tufts[k % tuft_count].shed(Vec2.zero(), edit dice))
  Meadow { tufts, seeds }
}

fn low_place(dunes: Dunes, edit dice: Dice) -> Vec2 {
  places = List.filled_by(8, _ => dice.anywhere())
  places.min_by(at => dunes.height_at(at)) else panic("there are eight places")
}

pub fn Meadow.step(edit self, dunes: Dunes, downwind: Vec2, edit dice: Dice) {
  for edit tuft in @tufts { tuft.grow(dunes, edit dice) }
  for edit seed in @seeds {
    if seed.velocity != Vec2.zero() { seed.tumble(dunes) }
  }

  // A few resting seeds are jogged at each step, in case the sand has moved under them.
  for _ in 0..40 { @seeds[dice.below(seed_count)].tumble(dunes) }

  parent = @tufts[dice.below(tuft_count)]
  edit slot = @seeds[dice.below(seed_count)]
  if slot.bites == 0 and parent.vigor == 1 { slot = parent.shed(downwind, edit dice) }
}

// A tuft that's smothered by a dune withers, and another sprouts in a hollow.
fn Tuft.grow(edit self, dunes: Dunes, edit dice: Dice) {
  growth: F32 = if @moving_to is none and dunes.suits_grass_at(@at) { 0.1 } else { -0.7 }
  @vigor = saturate(@vigor + growth * step_seconds)
  if @vigor == 0 { @at = @moving_to.take() else low_place(dunes, edit dice) }
}

fn Tuft.shed(self, downwind: Vec2, edit dice: Dice) -> Seed {
  Seed { at: @at, velocity: dice.near(@at, 11) - @at + downwind * 3, bites: bites_per_seed }
}

fn Seed.tumble(edit self, dunes: Dunes) {
  slope = dunes.slope_at(@at)
  @velocity -= (slope * 3 + @velocity * 1.2) * step_seconds
  if @velocity.length() < 0.3 and slope.length() < steepest_rest { @velocity = Vec2.zero() }
  @at = field.confine(@at + @velocity * step_seconds)
}

// The nearest of the few seeds that a beetle happens to notice.
pub fn Meadow.notice_seed(self, from: Vec2, edit dice: Dice) -> Int? {
  List
    .filled_by(40, _ => dice.below(seed_count))
    .filter(slot => @seeds[slot].bites > 0)
    .min_by(slot => (@seeds[slot].at - from).length_squared())
}

pub fn Meadow.take_bite(edit self, slot: Int) { @seeds[slot].bites -= 1 }

// Sends grass to the low ground that a stroke has `opened`.
pub fn Meadow.replant(edit self, opened: [Vec2], dunes: Dunes) {
  @beds.replant(opened, dunes, edit @tufts)
}
