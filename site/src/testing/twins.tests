// The page always begins with the same world, so a twin of it tells a test where to look.
import shading { Vec2, vec2 }
import ../desert/beetle { Beetle }
import ../desert/field
import ../desert/world { World }

// Where some beetles are drinking as the page opens. desert/fixtures.tests has `lee_beetle`.
pub const western_beetle = vec2(35.3, 31.1)
pub const southern_beetle = vec2(67.9, 73)
pub const northern_beetle = vec2(56.8, 2)

// The page's world, this many seconds after it opens.
pub fn twin_after(seconds: Int) -> World {
  var twin = World.at_opening(1)
  twin.run_for(seconds)
  twin
}

pub fn above_ground(twin: World) -> List<Beetle> {
  twin.beetles.filter(beetle => beetle.pose.depth < 1)
}

pub fn beetle_nearest(twin: World, place: Vec2) -> Beetle {
  above_ground(twin).min_by(beetle => (beetle.body.at - place).length())
    else panic("all are buried")
}

// Of the beetles above ground that pass a test, the one that's nearest to the field's middle.
pub fn beetle_where(twin: World, is_wanted: fn(Beetle) -> Bool) -> Beetle {
  above_ground(twin)
      .filter(beetle => is_wanted(beetle))
      .min_by(beetle => (beetle.body.at - field.center).length())
    else panic("there's no such beetle")
}
