// What every shader needs to know about the moment that it's drawing.
import shading { Camera2d, Vec2, smoothstep }
import ../desert/day
import ../desert/habitat { Habitat }
import ../desert/wind
import ./light { Light }

// `pixel` is the width of one pixel, in the field's units. `drift` is how far the fog has slid, and
// `lag` is how much of the world's last step is still to be shown.
pub data Scene { pixel: F32, time: F32, light: Light, downwind: Vec2, drift: Vec2, lag: F32 }

pub fn Scene.of(habitat: Habitat, view: Camera2d, pixels_high: Int, lag: F32) -> Scene {
  seconds_behind = lag * day.step_seconds
  Scene {
    pixel: view.size.y / F32(pixels_high),
    time: habitat.time() - seconds_behind,
    light: Light.at(habitat.time()),
    downwind: habitat.wind.downwind,
    drift: habitat.wind.drift - habitat.wind.downwind * (wind.speed * seconds_behind),
    lag,
  }
}

// How much of a pixel a shape covers, given how far outside its edge the pixel's center is.
pub fn Scene.coverage(self, outside: F32) -> F32 {
  smoothstep(@pixel * 0.7, @pixel * -0.7, outside)
}

// Fades a pattern out when its features are too small for the screen, before it shimmers.
pub fn Scene.resolves(self, size: F32) -> F32 { smoothstep(1.5, 4, size / @pixel) }
