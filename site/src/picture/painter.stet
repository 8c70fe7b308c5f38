// Draws the world, from the ground up.
import browser
import graphics { Frame, Texture }
import shading { Camera2d, Rgb, Vec2, black, exp, transparent }
import ../desert/world { World }
import ./light { Light }
import ./mist
import ./relief { Relief }
import ./sand
import ./scene { Scene }

// It holds what's kept on the GPU between frames, all of which can be made again.
pub type Painter { shape: Texture, sheet: Texture }

pub fn Painter.new(world: World) -> Painter {
  shape = relief.blank_shape()
  relief.survey(world.habitat.dunes, shape)
  Painter { shape, sheet: mist.blank_sheet() }
}

pub fn Painter.draw(self, canvas: HTMLCanvasElement, world: World, view: Camera2d) {
  var frame = Frame.new(canvas)
  scene = Scene {
    view,
    pixel: view.size.y / F32(frame.height),
    time: world.time(),
    light: Light.at(world.time()),
    downwind: world.habitat.wind.downwind,
    drift: world.habitat.wind.drift,
  }

  mist.survey(world.habitat.air, @sheet)
  land = Relief.new(edit frame, @shape, scene.light.bearing, scene.downwind)
  picture = frame.render_to_texture(frame.width, frame.height, transparent, (edit pass) => {
    pass.camera = view
    pass.fill(pixel => {
      at = pixel.position_2d()
      ground = land.at(at)
      mist.veil(sand.color_at(at, ground, scene), at, ground, @sheet, scene)
    })
  })

  frame.render_to_screen(black, (edit pass) => {
    pass.fill(pixel => develop(pixel.sample(picture, pixel.uv).rgb(), pixel.uv))
  })
}

// Darkens the corners, and lets bright colors fade gently to white, as film does.
fn develop(color: Rgb, uv: Vec2) -> Rgb {
  exposure = 1.75 - (uv - 0.5).length_squared() * 1.1
  color.map(amount => (1 - exp(-max(amount, 0) * exposure)).pow(1.2))
}
