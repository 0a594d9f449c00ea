// The slider that sets the river.
import ../life/valley { highest_flood }
import ../rules/point { meter }
import ./fingers
import ./wishes

// A finger that's moved this many meters along the slider hasn't just trembled.
const finger_slack = 20

// A finger may be the first of a pinch, so it only sets the river once it has slid a few pixels, or
// been lifted. Until then, `touched` has the levels where it landed and where it is.
pub view RiverSlider(level: Int) {
  var touched: (Int, Int)? = none
  var is_sliding = false
  live shown: Int = @touched?.1 else level

  fn move_to(meters: Int) {
    if fingers.are_astray { return }
    landed = @touched?.0 else meters
    if (meters - landed).abs() > finger_slack { @is_sliding = true }
    if fingers.count > 0 and not @is_sliding {
      @touched = (landed, meters)
    } else {
      @touched = none
      wishes.make(:slide_river(level, meters))
    }
  }

  fn let_go() {
    if @touched.take() is some((_, meters)) and not fingers.are_astray {
      wishes.make(:slide_river(level, meters))
    }

    @is_sliding = false
  }

  <label>
    "River"
    <input
      type="range"
      min="0"
      max={highest_flood / meter}
      value={@shown}
      on.input={move_to(value)}
      on.change={let_go()}
      on.pointerup={let_go()}
      on.pointercancel={let_go()}
      on.keydown={if event.key.starts_with("Arrow") { event.stop_propagation() }}
    />
  </label>
}
