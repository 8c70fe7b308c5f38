// Scooped ground, and which of the meadow's tufts grow on it.
import shading { Vec2 }
import ./dunes { Dunes }
import ./field
import ./meadow { Tuft, tuft_count }

// The other half of the grass stays in the natural hollows.
const most_beds = tuft_count / 2

// This is less than the width of the smallest scoop, so that each hollow gets a bed of its own.
const bed_radius = 6.0

// Some scooped `ground`, and the tuft that has been given to it, to grow at `root`. It was last
// `scooped_at` the time when a stroke opened any ground within its reach.
data Bed { root: Vec2, tuft: Int, ground: List<Vec2>, scooped_at: Int }

// Time here is a count of strokes, since many may be made while the world is paused.
pub type Beds { list: List<Bed> = [], now: Int = 0 }

pub fn Beds.new() -> Beds { Beds {} }

// Finds tufts for the low ground that a stroke has `opened`, and for what's left of any bed whose
// root it has buried, which is no newer for that.
pub fn Beds.replant(edit self, opened: [Vec2], dunes: Dunes, edit tufts: [Tuft]) {
  buried = @list.filter(bed => not dunes.suits_grass_at(bed.root))
  @list.retain(bed => dunes.suits_grass_at(bed.root))
  for bed in buried { @plant(bed.ground, bed.scooped_at, dunes, edit tufts) }

  @now += 1
  @plant(opened, @now, dunes, edit tufts)
}

fn Bed.reaches(self, place: Vec2) -> Bool { (@root - place).length() < bed_radius }

fn Beds.plant(edit self, ground: [Vec2], scooped_at: Int, dunes: Dunes, edit tufts: [Tuft]) {
  bare = ground.filter(at => dunes.suits_grass_at(at) and field.confine(at) == at)

  // This comes first, so that a stroke doesn't take the tuft of a bed that it widens.
  for edit bed in @list {
    if bare.any(place => bed.reaches(place)) { bed.scooped_at = max(bed.scooped_at, scooped_at) }
  }

  for place in bare.sorted_by(at => dunes.height_at(at)) {
    if @list.find_last_where(bed => bed.reaches(place)) is some(near) {
      if not @list[near].ground.has(place) { @list[near].ground.push(place) }
    } else {
      @start_bed(place, scooped_at, edit tufts)
    }
  }
}

fn Beds.start_bed(edit self, root: Vec2, scooped_at: Int, edit tufts: [Tuft]) {
  tuft = if @list.size < most_beds {
    @least_missed_tuft(tufts)
  } else {
    @give_up_bed(scooped_at) else return
  }

  tufts[tuft].moving_to = root
  @list.push(Bed { root, tuft, ground: [root], scooped_at })
}

// Frees the tuft whose ground has gone longest unscooped, unless it was scooped after this time.
fn Beds.give_up_bed(edit self, time: Int) -> Int? {
  claim (result is none) == (old @list).all(bed => bed.scooped_at > time)
  claim if result is some(tuft) {
    any bed in old @list {
      bed.tuft == tuft and (old @list).all(other => bed.scooped_at <= other.scooped_at)
    }
  }

  first = try @list.map(bed => bed.scooped_at).min()
  if first > time { return none }
  @list.remove(try @list.find_where(bed => bed.scooped_at == first)).tuft
}

// Of the tufts that have no bed, the one that's nearest to another. That thins the thickest grass,
// and leaves a small hollow what little it has.
fn Beds.least_missed_tuft(self, tufts: [Tuft]) -> Int {
  wild = List.filled_by(tuft_count, k => k).filter(k => @list.all(bed => bed.tuft != k))
  wild.min_by(k => {
    wild.filter(other => other != k).map(other => (tufts[other].at - tufts[k].at).length()).min()
      else panic("half of the tufts have no bed")
  }) else panic("half of the tufts have no bed")
}
