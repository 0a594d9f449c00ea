// The slider that sets the river.
import ../life/valley { highest_flood }
import ../rules/point { meter }
import ./fingers
import ./wishes

// `level` is the one that the river is set to, as far as the page knows.
pub view RiverSlider(level: Int) {
  live shown: Int = fingers.resting_level else level

  fn move_to(meters: Int) {
    if fingers.move_slider(meters) { wishes.make(:slide_river(level, meters)) }
  }

  fn let_go() {
    if fingers.let_go_of_slider() is some(meters) { wishes.make(:slide_river(level, meters)) }
  }

  // It lets go as it appears too. The slider is taken away while there's no GPU, and a finger that
  // was on it is then never seen to lift.
  <label>
    "River"
    <input
      type="range"
      min="0"
      max={highest_flood / meter}
      value={@shown}
      on.mount={_ = fingers.let_go_of_slider()}
      on.input={move_to(value)}
      on.change={let_go()}
      on.pointerup={let_go()}
      on.pointercancel={let_go()}
      on.keydown={if event.key.starts_with("Arrow") { event.stop_propagation() }}
    />
  </label>
}
