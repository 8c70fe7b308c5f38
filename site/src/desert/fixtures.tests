// Set-ups that the other tests share.
import shading { Vec2, abs, vec2 }
import ./air { Air }
import ./beetle { Beetle }
import ./day
import ./dice { Dice }
import ./dunes { Dunes }
import ./habitat { Habitat }
import ./meadow { Meadow }
import ./wind { Wind }
import ./world { World }

pub const eastward = vec2(1, 0)
pub const westward = vec2(-1, 0)
pub const southward = vec2(0, 1)

pub fn plain() -> Dunes { Dunes.shaped(_ => 0) }

// One straight ridge runs north and south. Its crest is at x = 60, and its feet are at 52 and 68.
pub fn lone_ridge() -> Dunes { Dunes.shaped(at => max(6 - abs(at.x - 60) * 0.75, 0)) }

// A lone ridge in a west wind, this many seconds after midnight.
pub fn foggy_ridge(seconds: Int = 30, seed: u32 = 1) -> Habitat {
  var dice = Dice(seed)
  meadow = Meadow(lone_ridge(), edit dice)
  var habitat = Habitat { dunes: lone_ridge(), wind: Wind(0), air: Air(), meadow, dice }
  for _ in 0..seconds * day.steps_per_second { blow(edit habitat) }
  habitat
}

// Takes a step in which only the fog moves.
pub fn blow(edit habitat: Habitat) {
  habitat.steps += 1
  habitat.wind.blow(edit habitat.air, habitat.steps)
}

// ## The first dunes, as the page opens on them

// Where a beetle is stuck drinking in the lee, and two spots on the crest that's upwind of it.
pub const lee_beetle = vec2(79.4, 38.4)
pub const free_crest = vec2(74, 33)
pub const held_crest = vec2(74.9, 36.9)

pub fn beetle_at(desert: World, place: Vec2) -> Beetle {
  desert.beetles.first_where(beetle => (beetle.body.at - place).length() < 0.1)
    else panic("no beetle is there")
}

pub fn beetle_in(desert: World, id: Int) -> Beetle {
  desert.beetles.first_where(beetle => beetle.id == id) else panic("it has died")
}
