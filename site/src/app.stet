// The page: it steps the world, and draws it on each frame.
import browser
import gpu
import graphics
import shading { vec2 }
import ./camera
import ./desert/day
import ./desert/world { World }
import ./picture/painter { Painter }

var screen: HTMLCanvasElement? = none
var has_gpu: Bool? = none

// A browser may take its GPU away, as after a long sleep, and then have none for a while.
task find_gpu {
  loop {
    @has_gpu = await gpu.start()
    if @has_gpu == true {
      await gpu.lost()
      @has_gpu = none
    }

    await sleep(2s)
  }
}

task play {
  run while @has_gpu == true and @screen is some(canvas)

  var world = World(1)
  world.run_for(24)
  var painter = Painter(world)
  var last_frame = await Window.next_frame(), unspent: F32 = 0
  loop {
    now = await Window.next_frame()
    unspent += F32(min(now - last_frame, 250.0) / 1000.0)
    last_frame = now
    while unspent >= day.step_seconds {
      world.step()
      unspent -= day.step_seconds
    }

    graphics.resize_to_display(canvas)
    painter.draw(
      canvas,
      world,
      camera.widest_view(vec2(F32(canvas.width), F32(canvas.height))),
      1 - unspent / day.step_seconds,
    )
  }
}

view Page() {
  <main>
    <canvas
      role="img"
      aria-label="A dune field, seen from above."
      on.mount={@screen = element}
    ></canvas>
    if @has_gpu == false { <p>"This page needs WebGPU."</p> }
  </main>
}
