// What every shader needs to know about the moment that it's drawing.
import shading { Camera2d, Vec2, smoothstep }
import ./light { Light }

// `pixel` is the width of one pixel, in the field's units. `drift` is how far the fog has slid.
pub data Scene { view: Camera2d, pixel: F32, time: F32, light: Light, downwind: Vec2, drift: Vec2 }

// How much of a pixel a shape covers, given how far outside its edge the pixel's center is.
pub fn Scene.coverage(self, outside: F32) -> F32 {
  smoothstep(@pixel * 0.7, @pixel * -0.7, outside)
}

// Fades a pattern out when its features are too small for the screen, before it shimmers.
pub fn Scene.resolves(self, size: F32) -> F32 { smoothstep(1.5, 4, size / @pixel) }
