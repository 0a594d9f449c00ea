// The picture's canvas, which is tapped, dragged, pinched and scrolled.
import browser
import shading { Vec2, vec2 }
import extra/gestures { Motion }
import ./fingers
import ./wishes

fn fraction(x: F64, y: F64, event: PointerEvent) -> Vec2 {
  vec2(F32(x / max(event.width, 1.0)), F32(y / max(event.height, 1.0)))
}

fn move(event: PointerEvent) {
  (gesture, motion) = fingers.move(event) else return
  by = fraction(motion.dx, motion.dy, event)
  wishes.make(match gesture {
    :drag => :drag(fraction(motion.x, motion.y, event), by)
    :drift => :drift(by)
    :slide => :pan(by)
  })

  zoom(motion, event)
}

fn zoom(motion: Motion, event: PointerEvent) {
  if motion.scale == 1.0 { return }
  wishes.make(:zoom(fraction(motion.x, motion.y, event), F32(motion.scale)))
}

fn lift(event: PointerEvent) {
  if fingers.lift(event) { wishes.tap(fraction(event.x, event.y, event)) }
  wishes.make(:let_go)
}

pub view Picture(on.ready: HTMLCanvasElement) {
  <canvas
    role="img"
    aria-label="Ten thousand houses on a riverbank, which climb on shared stilts as the water rises."
    on.mount={on.ready(element)}
    on.pointerdown={fingers.press(event)}
    on.pointermove={move(event)}
    on.pointerup={lift(event)}
    on.pointercancel={
      fingers.cancel(event)
      wishes.make(:let_go)
    }
    on.wheel.prevent={zoom(gestures.wheel(event, always_zooms: true), event)}
  ></canvas>
}
