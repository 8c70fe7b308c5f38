// The journal, which says whether the viewer's changes helped.
import icons { Icon }
import ./chart { Chart, Reading }
import ./desert/ledger { Account }
import ./desert/trial { Entry }
import ./desert/verdict { judge }
import ./session

var is_open = false

live entries = session.trial.entries()

pub view Button() {
  <button aria-pressed={@is_open} on.click={@is_open = not @is_open}>
    <Icon name={icons.book_open}/>"Journal"
  </button>
}

// All that shows of the journal while it's closed.
pub view LastDay() {
  if @is_open { return }

  Entry { mine, alone } = @entries.last() else return
  opinion = judge(mine.caught, alone.caught).map(found => "{found.words()} · ") else ""

  <p class="last-day">"Day {mine.day}: {opinion}{mine.born} born, {mine.died} died"</p>
}

pub view Panel() {
  if not @is_open { return }

  <section class="panel journal" aria-label="The journal" tabindex="0">
    <Today account={session.trial.mine.ledger.today}/>
    if @entries.is_empty() {
      <p>"No day has finished yet. The first entry comes at midnight."</p>
    } else {
      <Charts/>
      <Pages/>
    }
  </section>
}

view Today(account: Account) {
  <div class="today">
    <h2>"Day {account.day} so far, in drops"</h2>
    <dl>
      <Figure label="Caught" count={account.caught}/>
      <Figure label="Walking to stances" count={account.to_stances}/>
      <Figure label="Walking to seeds" count={account.to_seeds}/>
    </dl>
  </div>
}

view Charts() {
  <div class="charts">
    <Chart title="Catch" readings={readings_of(account => account.caught)}/>
    <Chart title="Colony" readings={readings_of(account => account.beetles_left())}/>
    <chart.Legend/>
  </div>
}

fn readings_of(measure: fn(Account) -> Int) -> List<Reading> {
  @entries.map(entry => Reading {
    day: entry.mine.day,
    mine: measure(entry.mine),
    alone: measure(entry.alone),
  })
}

// It turns to each new entry, unless an earlier one has been chosen. When that one is too old to be
// kept, the oldest takes its place.
view Pages() {
  var chosen: Int? = none

  fn choose(day: Int) {
    @chosen = if day == @entries.last()?.mine.day { none } else { day }
  }

  newest = @entries.last() else return
  entry = @entries.first_where(kept => kept.mine.day >= (@chosen else newest.mine.day)) else return

  <div class="choice">
    <select aria-label="Day to read" value={entry.mine.day} on.change={choose(value)}>
      for kept in @entries key kept.mine.day {
        <option value={kept.mine.day}>"Day {kept.mine.day}"</option>
      }
    </select>
    <p class="verdict">
      match judge(entry.mine.caught, entry.alone.caught) {
        some(found) => "Caught {found.words()}"
        none => "No verdict, as left alone caught nothing"
      }
    </p>
  </div>
  <Accounts entry={entry}/>
}

view Accounts(entry: Entry) {
  Entry { mine, alone } = entry

  <div class="entry">
    <section>
      <h3>"Water, in drops"</h3>
      <dl>
        <Figure label="Held at the start" count={mine.water_at_start}/>
        <Figure label="Caught" count={mine.caught}/>
        <Figure label="Walking to stances" count={mine.to_stances}/>
        <Figure label="Walking to seeds" count={mine.to_seeds}/>
        <Figure label="Taken by the night" count={mine.to_night}/>
        <Figure label="Held at the end" count={mine.water_left()}/>
      </dl>
    </section>
    <section>
      <h3>"Beetles"</h3>
      <dl>
        <Figure label="At the start" count={mine.beetles_at_start}/>
        <Figure label="Born" count={mine.born}/>
        <Figure label="Died" count={mine.died}/>
        <Figure label="At the end" count={mine.beetles_left()}/>
        <Figure label="Too hungry for young" count={mine.hungry}/>
      </dl>
    </section>
    <dl><Figure label="Left alone, caught" count={alone.caught}/></dl>
    <dl><Figure label="Left alone, at the end" count={alone.beetles_left()}/></dl>
  </div>
}

view Figure(label: Str, count: Int) {
  <div><dt>{label}</dt><dd>{count.with_commas()}</dd></div>
}
