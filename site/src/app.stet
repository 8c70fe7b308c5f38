// The page: it steps the world, and draws it on each frame.
import browser
import gpu
import graphics
import shading { vec2 }
import ./almanac { Almanac }
import ./camera
import ./card { Card }
import ./controls { Controls }
import ./hand
import ./keys
import ./picture/painter { Painter }
import ./sending
import ./session
import ./sight
import ./watching

var screen: HTMLCanvasElement? = none
var has_gpu: Bool? = none

// A browser may take its GPU away, as after a long sleep, and then have none for a while.
task find_gpu {
  loop {
    @has_gpu = await gpu.start()
    if @has_gpu == true {
      await gpu.lost()
      @has_gpu = none
    }

    await sleep(2s)
  }
}

task play {
  run while @has_gpu == true and @screen is some(canvas)
  restart on session.seed

  var painter = Painter()
  var last_frame = await Window.next_frame()
  loop {
    now = await Window.next_frame()

    // A hidden tab gets no frames, so the gap is limited.
    seconds = F32(min(now - last_frame, 250.0) / 1000.0)
    last_frame = now
    session.advance(seconds)

    // The card is measured, and this step's words may have changed its height.
    await next_draw()
    sight.steer(seconds)

    graphics.resize_to_display(canvas)
    view = camera.view_in(vec2(F32(canvas.width), F32(canvas.height)))
    painter.draw(canvas, session.trial.mine, view, seconds, session.lag(), watching.watched)
  }
}

view Page() {
  <main on.keydown.escape={sending.stop_aiming()}>
    <canvas
      id="sand"
      role="application"
      tabindex="0"
      aria-label="Dunes from above, where beetles line the crests to drink the fog."
      on.mount={@screen = element}
      on.pointerdown={hand.press(event)}
      on.pointermove={hand.move(event)}
      on.pointerup={hand.lift(event)}
      on.pointercancel={hand.cancel(event)}
      on.wheel.prevent={hand.scroll(event)}
      on.keydown={keys.hear(event)}
    ></canvas>
    if @has_gpu == false {
      <p class="notice">"This page needs WebGPU."</p>
    } else {
      <keys.Cursor/>
      <aside><Almanac/><Card on.finger_on_send={hand.hear_finger_on_send(value)}/></aside>
      <Controls/>
    }
  </main>
}
