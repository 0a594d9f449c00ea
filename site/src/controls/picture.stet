// The picture's canvas, which is tapped, dragged, pinched and scrolled.
import browser
import shading { Vec2, vec2 }
import extra/gestures { Motion }
import ./fingers
import ./wishes

// How far the middle of a pinch has gone, in pixels, and how much it has spread.
data Pinch { dx: F64 = 0.0, dy: F64 = 0.0, scale: F64 = 1.0 }

// No pinch keeps its middle still, so it only counts as a slide if it goes far and hardly spreads.
fn Pinch.is_a_slide(self) -> Bool { @dx.abs() + @dy.abs() > 60.0 and 0.87 < @scale < 1.15 }

var pointers = gestures.Pointers.new()
var pinch: Pinch? = none

fn fraction(x: F64, y: F64, event: PointerEvent) -> Vec2 {
  vec2(F32(x / max(event.width, 1.0)), F32(y / max(event.height, 1.0)))
}

// A finger and a pen's tip are button 0 too. A pinch lasts until its last finger has gone.
fn press(event: PointerEvent) {
  if event.button != 0 { return }
  @pointers.press(event)
  @pinch = if @pointers.count() > 1 { Pinch {} } else { none }
}

fn is_astray(event: PointerEvent) -> Bool { event.touch and fingers.are_astray }

fn pass_on(motion: Motion, event: PointerEvent) {
  if is_astray(event) { return }
  (place, by) = (fraction(motion.x, motion.y, event), fraction(motion.dx, motion.dy, event))
  if motion.pointer_count > 0 and @pinch is some(was) {
    now = Pinch { dx: was.dx + motion.dx, dy: was.dy + motion.dy, scale: was.scale * motion.scale }
    wishes.make(if now.is_a_slide() { :pan(by) } else { :stray(by) })
    @pinch = now
  } else if motion.pointer_count > 0 {
    wishes.make(:drag(place, by))
  }

  if motion.scale != 1.0 { wishes.make(:zoom(place, F32(motion.scale))) }
}

fn lift(event: PointerEvent) {
  if @pointers.lift(event) and not is_astray(event) {
    wishes.tap(fraction(event.x, event.y, event))
  }

  wishes.make(:let_go)
}

pub view Picture(on.ready: HTMLCanvasElement) {
  <canvas
    role="img"
    aria-label="Ten thousand houses on a riverbank, which climb on shared stilts as the water rises."
    on.mount={on.ready(element)}
    on.pointerdown={press(event)}
    on.pointermove={if @pointers.move(event) is some(motion) { pass_on(motion, event) }}
    on.pointerup={lift(event)}
    on.pointercancel={
      @pointers.cancel(event)
      wishes.make(:let_go)
    }
    on.wheel.prevent={pass_on(gestures.wheel(event, always_zooms: true), event)}
  ></canvas>
}
