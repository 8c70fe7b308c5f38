// The viewer's desert, beside the same one left alone. The two take each step together.
import shading { Vec2 }
import ./dunes { Stroke }
import ./ledger { Account }
import ./world { World }

// They're one world until the viewer first touches it, so until then only one has to be run.
pub type Trial { pub readonly mine: World, alone: World? = none }
  // The two are always at the same moment, and get the same veers of the wind.
  claim @left_alone().habitat.steps == @mine.habitat.steps and @left_alone().seed == @mine.seed
  claim @left_alone().ledger.today.day == @mine.ledger.today.day
  // Nothing that the viewer does changes left alone, or the viewer's own accounts.
  claim every method except [step] { identical(@left_alone(), (old self).left_alone()) }
  claim every method except [step] { identical(@mine.ledger, old @mine.ledger) }

// A finished day, as it went for the viewer and as it would have gone left alone.
pub data Entry { mine: Account, alone: Account }

pub fn Trial.new(take untouched: World) -> Trial {
  claim identical(result.mine, untouched) and identical(result.left_alone(), untouched)

  Trial { mine: untouched }
}

fn Trial.left_alone(self) -> read World {
  if @alone is some(world) { world } else { @mine }
}

pub fn Trial.step(edit self) {
  // Each world takes one plain step, whatever the other is like.
  claim identical(@mine, after_step(old @mine))
  claim identical(@left_alone(), after_step((old self).left_alone()))

  // Time alone never parts them.
  claim if identical(old @mine, (old self).left_alone()) { identical(@mine, @left_alone()) }

  @mine.step()
  if edit @alone is some(world) { world.step() }
}

fn after_step(desert: World) -> World {
  var later = copy desert
  later.step()
  later
}

pub fn Trial.sculpt(edit self, stroke: Stroke) {
  @part_ways()
  @mine.sculpt(stroke)
}

pub fn Trial.turn_wind(edit self, angle: F32) {
  @part_ways()
  @mine.turn_wind(angle)
}

pub fn Trial.send(edit self, id: Int, to: Vec2) {
  @part_ways()
  @mine.send(id, to)
}

fn Trial.part_ways(edit self) {
  if @alone is none { @alone = copy @mine }
}

// The oldest comes first.
pub fn Trial.entries(self) -> List<Entry> {
  claim result.map(entry => entry.mine) == @mine.ledger.days
  claim result.map(entry => entry.alone) == @left_alone().ledger.days
  claim every entry in result { entry.mine.day == entry.alone.day }

  (mine, alone) = (@mine.ledger.days, @left_alone().ledger.days)
  List.filled_by(mine.size, k => Entry { mine: mine[k], alone: alone[k] })
}
