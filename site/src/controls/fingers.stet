// What the fingers are doing, wherever they've landed. The picture and the slider each hear only of
// their own, so they'd take half of a pinch for a drag. They tell this file, and ask it.
import browser
import extra/gestures { Motion, Pointers }

// It's a `panel_pinch` from when there's more than one finger, and one is on a panel, until the
// screen is clear. Such a pinch does nothing.
type Screen = clear | touched | panel_pinch

// How far the middle of a pinch on the picture has gone, in pixels, and how much it has spread.
data Pinch { dx: F64 = 0.0, dy: F64 = 0.0, scale: F64 = 1.0 }

// A finger on the slider may be the first of a pinch, so it's only `resting` until it has slid a
// few pixels. Its levels are in meters.
type OnSlider = free | resting(landed_at: Int, level: Int) | sliding

// A mouse or a pen is one of the `pointers` on the picture too.
data Fingers {
  screen: Screen = :clear,
  pointers: Pointers = Pointers(),
  pinch: Pinch? = none,
  on_slider: OnSlider = :free,
}

var fingers = Fingers {}

// ## On the whole screen

// These aren't pointer events, which stop for a finger once it has begun to scroll the diary.
pub fn watch() {
  window.on_touchstart(event => {
    is_on_a_panel = event.touches.any(touch => touch.target.as<HTMLCanvasElement>() is none)
    is_panel_pinch = event.touches.size > 1 and (@fingers.screen == :panel_pinch or is_on_a_panel)
    @fingers.screen = if is_panel_pinch { :panel_pinch } else { :touched }
  })

  window.on_touchend(event => end_touch(event))
  window.on_touchcancel(event => end_touch(event))
}

fn end_touch(event: TouchEvent) {
  if event.touches.size == 0 { @fingers.screen = :clear }
}

fn is_in_a_panel_pinch(event: PointerEvent) -> Bool {
  event.touch and @fingers.screen == :panel_pinch
}

// ## On the picture

// One pointer drags. No pinch keeps its middle still, so it only drifts, unless it goes far and
// hardly spreads. Then the fingers are sliding together.
pub type Gesture = drag | drift | slide

fn Pinch.gesture(self) -> Gesture {
  if @dx.abs() + @dy.abs() > 60.0 and 0.87 < @scale < 1.15 { :slide } else { :drift }
}

// A finger and a pen's tip are button 0 too. A pinch lasts until its last finger has gone.
pub fn press(event: PointerEvent) {
  if event.button != 0 { return }
  @fingers.pointers.press(event)
  @fingers.pinch = if @fingers.pointers.count() > 1 { Pinch {} } else { none }
}

pub fn move(event: PointerEvent) -> (Gesture, Motion)? {
  motion = try @fingers.pointers.move(event)
  if is_in_a_panel_pinch(event) { return none }
  was = @fingers.pinch else return (Gesture.drag, motion)
  now = Pinch { dx: was.dx + motion.dx, dy: was.dy + motion.dy, scale: was.scale * motion.scale }
  @fingers.pinch = now
  (now.gesture(), motion)
}

// Returns whether it was a tap.
pub fn lift(event: PointerEvent) -> Bool {
  @fingers.pointers.lift(event) and not is_in_a_panel_pinch(event)
}

pub fn cancel(event: PointerEvent) { @fingers.pointers.cancel(event) }

// ## On the slider

// A finger that's moved this many meters along the slider hasn't just trembled.
const slack = 20

// The level under a finger that hasn't set the river yet.
pub live resting_level: Int? = if @fingers.on_slider is :resting(_, level) { level } else { none }

// Returns whether this sets the river, as it does at once for a mouse or a key.
pub fn move_slider(meters: Int) -> Bool {
  if @fingers.screen == :panel_pinch { return false }
  @fingers.on_slider = match @fingers.on_slider {
    :sliding => :sliding
    :resting(landed_at, _) if (meters - landed_at).abs() > slack => :sliding
    _ if @fingers.screen == :clear => :free
    :resting(landed_at, _) => :resting(landed_at, meters)
    :free => :resting(meters, meters)
  }

  @fingers.on_slider is not :resting(_, _)
}

// Returns the level that a resting finger sets as it's lifted.
pub fn let_go_of_slider() -> Int? {
  :resting(_, level) = replace(edit @fingers.on_slider, :free) else return none
  if @fingers.screen == :panel_pinch { none } else { level }
}
