// The colony's accounts, day by day. Water is counted in whole drops.
import ./audit
import ./body { Body }

const days_kept = 30

// One day's account. What the dead held goes `to_night`. The `hungry` had the water for young at
// midnight, but not the food.
pub data Account {
  day: Int,
  water_at_start: Int,
  caught: Int = 0,
  to_stances: Int = 0,
  to_seeds: Int = 0,
  to_night: Int = 0,
  beetles_at_start: Int,
  born: Int = 0,
  died: Int = 0,
  hungry: Int = 0,
}

pub fn Account.water_left(self) -> Int {
  claim audit.balances(self, result, @beetles_left())

  @water_at_start + @caught - @to_stances - @to_seeds - @to_night
}

pub fn Account.beetles_left(self) -> Int { @beetles_at_start + @born - @died }

// The oldest of the finished `days` comes first.
pub type Ledger { pub readonly today: Account, pub readonly days: List<Account> = [] }
  // It has the last 30 days, and each begins where the one before it ended.
  claim @days.size == min(@today.day - 1, 30)
  claim every k in 0..@days.size { @days[k].day == @today.day - @days.size + k }
  claim every k in 1..@days.size { audit.follows(@days[k - 1], @days[k]) }
  claim @days.is_empty() or audit.follows(@days[@days.size - 1], @today)

pub fn Ledger.new(water: Int, beetles: Int) -> Ledger {
  Ledger { today: Account { day: 1, water_at_start: water, beetles_at_start: beetles } }
}

pub fn Ledger.count_turn(edit self, was: Body, now: Body) {
  if now.water >= was.water {
    @today.caught += now.water - was.water
  } else if was.activity is :climbing(_) {
    @today.to_stances += was.water - now.water
  } else {
    @today.to_seeds += was.water - now.water
  }
}

pub fn Ledger.count_night(edit self, drops: Int) { @today.to_night += drops }

pub fn Ledger.count_death(edit self) { @today.died += 1 }

pub fn Ledger.count_birth(edit self) { @today.born += 1 }

pub fn Ledger.close_day(edit self, hungry: Int) {
  claim @days == (old @days)[max(old @days.size - 29, 0)..] + [Account { ..old @today, hungry }]

  finished = Account { ..@today, hungry }
  if @days.size == days_kept { _ = @days.remove(0) }
  @days.push(finished)
  @today = Account {
    day: finished.day + 1,
    water_at_start: finished.water_left(),
    beetles_at_start: finished.beetles_left(),
  }
}
