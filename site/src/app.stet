// The page, which moves the world on and draws it on each frame.
import browser
import gpu
import graphics
import page
import shading { vec2 }
import extra/gestures { Pointers }
import widgets/tooltips
import ./area { Area }
import ./controls/commands
import ./controls/fingers
import ./controls/picture { Picture }
import ./controls/toolbar { Toolbar }
import ./controls/wishes
import ./life/valley { Valley }
import ./picture/scene { Scene }
import ./readout { Readout }
import ./report { Report }
import ./rules/town { Town }
import ./world { World }

// Only the passing of time moves the town's clock, whatever a visitor does.
claim never uses Town.end_step except [Valley.run_tick]
claim never uses Valley.run_tick except [World.advance]

// A tap or a drag only starts with the main button, which is also what a finger or a pen's tip is.
claim before Pointers.press(_, event) { event.button == 0 }

var screen: HTMLCanvasElement? = none
var has_gpu: Bool? = none
var has_new_gpu = false
var latest: Report? = none

// A browser may take its GPU away, as after a long sleep, and then have none for a while.
task find_gpu {
  loop {
    @has_gpu = await gpu.start()
    if @has_gpu == true {
      @has_new_gpu = true
      await gpu.lost()
      @has_gpu = none
    }

    await sleep(2s)
  }
}

task play {
  run while @screen is some(canvas)

  var world = World(Valley(1))
  var scene: Scene? = none
  var reported_at = 0.0
  var last_frame = await Window.next_frame()
  loop {
    now = await Window.next_frame()

    // A hidden tab gets no frames, so the gap is limited.
    seconds = min((now - last_frame) / 1000.0, 0.25)
    last_frame = now
    if @has_gpu != true { continue }

    graphics.resize_to_display(canvas)
    world.camera.aspect = F32(canvas.width) / F32(max(canvas.height, 1))
    if wishes.take_tap() is some(place) and scene is some(shown) {
      world.follow(shown.house_at(place, world))
    }

    asked = wishes.take_all()
    for wish in asked { world.grant(wish) }
    if world.followed is not none { world.camera.keep_clear_of(panels()) }
    world.advance(seconds, speed: commands.speed)
    if @latest is none or not asked.is_empty() or now - reported_at > 200.0 {
      (@latest, reported_at) = (Report.of(world), now)
    }

    if replace(edit @has_new_gpu, false) { scene = Scene(world.valley) }
    if edit scene is some(shown) {
      shown.catch_up(world)
      shown.draw(canvas, world)
    }
  }
}

// The parts of the window that are covered while a house is followed.
fn panels() -> List<Area> {
  (width, height) = Window.size()
  window = vec2(F32(max(width, 1)), F32(max(height, 1)))
  [".title", ".figures", ".finder", ".diary", ".caption", ".toolbar"].filter_map(selector => {
    box = try page.rect(selector)
    corner = vec2(F32(box.x), F32(box.y))
    Area { low: corner / window, high: (corner + vec2(F32(box.width), F32(box.height))) / window }
  })
}

view Page() {
  <main class="dark" on.mount={fingers.watch()} on.keydown={commands.press_key(event)}>
    <Picture on.ready={@screen = value}/>
    if @has_gpu == false {
      <p class="notice">"This page needs a browser that has WebGPU."</p>
    } else if @latest is some(latest) {
      <Readout now={latest} on.follow={wishes.make(:follow(value))}/>
      <Toolbar report={latest}/>
    }
    <tooltips.Tooltips/>
  </main>
}
