// The panel that tells the time, and what the beetles are doing.
import ./desert/day
import ./session

pub view Almanac() {
  live time = session.trial.mine.time()
  live drinking = session.trial.mine.beetles.count(beetle => beetle.body.activity is :drinking)
  live feeding = session.trial.mine.beetles.count(beetle => beetle.body.activity is :feeding)

  <header class="panel">
    <h1>"Drinking the Fog"</h1>
    <p class="weather">"{day.clock(@time)} · {weather(@time)}"</p>
    <p class="census">
      "{session.trial.mine.beetles.size} beetles: {@drinking} drinking, {@feeding} feeding"
    </p>
  </header>
}

fn weather(time: F32) -> Str {
  if time < day.fog_arrives or time > day.sunset + 6 { return "Clear night" }
  if time < day.first_light { return "Fog from the sea" }
  if time < day.sunrise { return "First light" }
  if time < day.fog_ends { return "The fog burns off" }
  if time < day.sunset - 6 { "Dry heat" } else { "Dusk" }
}
