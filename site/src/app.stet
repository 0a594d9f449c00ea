// The page, which moves the world on and draws it on each frame.
import browser
import gpu
import graphics
import ./life/valley { Valley }
import ./picture/scene { Scene }
import ./world { World }

var screen: HTMLCanvasElement? = none
var has_gpu: Bool? = none

// A browser may take its GPU away, as after a long sleep, and then have none for a while.
task find_gpu {
  loop {
    @has_gpu = await gpu.start()
    if @has_gpu == true {
      await gpu.lost()
      @has_gpu = none
    }

    await sleep(2s)
  }
}

task play {
  run while @screen is some(canvas)

  var world = World(Valley(1))
  var scene: Scene? = none
  var last_frame = await Window.next_frame()
  loop {
    now = await Window.next_frame()

    // A hidden tab gets no frames, so the gap is limited.
    seconds = min((now - last_frame) / 1000.0, 0.25)
    last_frame = now
    if @has_gpu != true {
      scene = none
      continue
    }

    graphics.resize_to_display(canvas)
    height = max(canvas.height, 1)
    world.camera.aspect = F32(canvas.width) / F32(height)
    world.advance(seconds)
    if scene is none { scene = Scene(world.valley) }
    if edit scene is some(shown) {
      shown.catch_up(world.valley)
      shown.draw(canvas, world)
    }
  }
}

view Page() {
  <main>
    <canvas
      role="img"
      aria-label="Ten thousand houses on a riverbank, which climb on shared stilts as the water rises."
      on.mount={@screen = element}
    ></canvas>
    if @has_gpu == false { <p>"This page needs a browser that has WebGPU."</p> }
  </main>
}
