// The viewer's desert, beside the same one left alone. The two take each step together.
import ./dunes { Stroke }
import ./ledger { Account }
import ./world { World }

// They're one world until the viewer first touches it, so until then only one has to be run.
pub type Trial { pub readonly mine: World, alone: World? = none }

// A finished day, as it went for the viewer and as it would have gone left alone.
pub data Entry { mine: Account, alone: Account }

pub fn Trial.new(take untouched: World) -> Trial { Trial { mine: untouched } }

fn Trial.left_alone(self) -> read World {
  if @alone is some(world) { world } else { @mine }
}

pub fn Trial.step(edit self) {
  @mine.step()
  if edit @alone is some(world) { world.step() }
}

pub fn Trial.sculpt(edit self, stroke: Stroke) {
  @part_ways()
  @mine.sculpt(stroke, dunes.pour_seconds)
}

pub fn Trial.turn_wind(edit self, angle: F32) {
  @part_ways()
  @mine.turn_wind(angle)
}

fn Trial.part_ways(edit self) {
  if @alone is none { @alone = copy @mine }
}

// The oldest comes first.
pub fn Trial.entries(self) -> List<Entry> {
  (mine, alone) = (@mine.ledger.days, @left_alone().ledger.days)
  List.filled_by(mine.size, k => Entry { mine: mine[k], alone: alone[k] })
}
