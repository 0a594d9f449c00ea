// The fingers on the screen, wherever they've landed. The picture only hears of its own, so it
// would take half of a pinch for a drag, and so would the slider.
import browser

pub var count = 0

// Whether there has been more than one, and one on a panel, since the screen was last clear.
pub var are_astray = false

// These aren't pointer events, which stop for a finger once it has begun to scroll the diary.
pub fn watch() {
  window.on_touchstart(event => {
    @count = event.touches.size
    is_on_a_panel = event.touches.any(touch => touch.target.as<HTMLCanvasElement>() is none)
    @are_astray = @count > 1 and (@are_astray or is_on_a_panel)
  })

  window.on_touchend(event => lift(event))
  window.on_touchcancel(event => lift(event))
}

fn lift(event: TouchEvent) {
  @count = event.touches.size
  if @count == 0 { @are_astray = false }
}
