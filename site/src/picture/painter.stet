// Draws the world, from the ground up.
import browser
import gpu
import graphics { Frame, RenderPass, Texture }
import shading { Camera2d, Rgb, Vec2, black, exp, rgb, transparent }
import ../desert/beetle { Beetle }
import ../desert/field
import ../desert/world { World }
import ./dry_streak
import ./figure { Figure }
import ./footprints { Footprints }
import ./mist
import ./plants
import ./pouring { Pouring }
import ./relief { Relief }
import ./sand
import ./scene { Scene }
import ./thoughts

const border = rgb(0.006, 0.006, 0.02)

// It holds what's kept on the GPU between frames, all of which can be made again.
pub type Painter {
  shape: Texture,
  sheet: Texture,
  footprints: Footprints = Footprints(),
  sand: Pouring = Pouring(),
}

pub fn Painter.new() -> Painter {
  Painter { shape: relief.blank_shape(), sheet: mist.blank_sheet() }
}

// `seconds` have passed since the last frame. `lag` is how much of the world's last step is still
// to be shown, from 0 to 1.
pub fn Painter.draw(
  edit self,
  canvas: HTMLCanvasElement,
  world: World,
  view: Camera2d,
  seconds: F32,
  lag: F32,
  watched: Beetle?,
) {
  @catch_up(world, seconds)
  var frame = Frame.new(canvas)
  scene = Scene.of(world.habitat, view, frame.height, lag)
  land = Relief.new(edit frame, @shape, scene.light.bearing, scene.downwind)
  dents = @footprints.depths(edit frame, view, world.tracks, world.habitat.steps, scene)
  picture = frame.render_to_texture(frame.width, frame.height, transparent, (edit pass) => {
    pass.camera = view
    pass.fill(pixel => {
      sand.color_at(pixel.position_2d(), land.at(pixel.position_2d()), scene)
        * footprints.tint(pixel.sample(dents, pixel.uv).r)
    })

    plants.draw_seeds(edit pass, world.habitat.meadow.seeds, land, scene)
    plants.draw_grass(edit pass, world.habitat.meadow.tufts, land, scene)
    draw_fog(edit pass, @sheet, land, scene)
    if watched is some(beetle) { dry_streak.draw(edit pass, beetle, world.habitat.air, scene) }
    draw_beetles(edit pass, world.beetles, land, scene)
    if watched is some(beetle) { thoughts.draw(edit pass, beetle, scene) }
  })

  frame.render_to_screen(black, (edit pass) => {
    pass.fill(pixel => develop(pixel.sample(picture, pixel.uv).rgb(), pixel.uv))
  })
}

// Sends the GPU whatever has changed.
fn Painter.catch_up(edit self, world: World, seconds: F32) {
  if @sand.follow(world.habitat.dunes, seconds) { relief.survey(@sand.heights, @shape) }
  @footprints.catch_up(world.tracks)
  mist.survey(world.habitat.air, @sheet)
}

// Nothing is simulated beyond the field, so this also covers that with a border.
fn draw_fog(edit pass: RenderPass, sheet: Texture, land: Relief, scene: Scene) {
  pass.fill_with_alpha(:premultiplied, pixel => {
    at = pixel.position_2d()
    fog = mist.color_at(at, land.at(at), sheet, scene)
    border.opaque().mix(fog, scene.coverage(field.beyond(at)))
  })
}

fn draw_beetles(edit pass: RenderPass, beetles: [Beetle], land: Relief, scene: Scene) {
  figures = gpu.Buffer.of(
    beetles.map(beetle => Figure.of(beetle, scene.lag)).filter(figure => figure.depth < 1)
  )
  pass.draw_quads(
    figures,
    :multiply,
    figure => figure.shadow_quad(scene),
    (pixel, figure) => figure.shadow_at(
      pixel.position_2d(),
      land.unshaded(pixel.position_2d(), scene.light),
      scene,
    ),
  )
  pass.draw_quads(
    figures,
    :alpha,
    figure => figure.quad(),
    (pixel, figure) => figure.color_at(
      pixel.position_2d(),
      land.unshaded(figure.at, scene.light),
      scene,
    ),
  )
  pass.draw_quads(
    figures,
    :add,
    figure => figure.glint_quad(),
    (pixel, figure) => figure.glint_at(pixel.uv, land.unshaded(figure.at, scene.light), scene),
  )
}

// Darkens the corners, and lets bright colors fade gently to white, as film does.
fn develop(color: Rgb, uv: Vec2) -> Rgb {
  exposure = 1.75 - (uv - 0.5).length_squared() * 1.1
  color.map(amount => (1 - exp(-max(amount, 0) * exposure)).pow(1.2))
}
