// Turns the pointer, the keys and the toolbar into wishes for the world.
import browser
import icons { Icon }
import shading { Vec2, vec2 }
import extra/gestures { Motion }
import widgets/shortcuts { Command }
import ./fingers
import ./life/valley { highest_flood }
import ./report { Report }
import ./rules/point { meter }
import ./world { Wish }

type Action =
  | raise
  | lower
  | seasons
  | pause
  | hurry
  | visit
  | choose
  | zoom_in
  | zoom_out
  | pull_back
  | left
  | right
  | up
  | down

const commands: List<Command<Action>> = [
  Command { id: Action.raise, label: "Raise the river", keys: "up" },
  Command { id: Action.lower, label: "Lower the river", keys: "down" },
  Command { id: Action.left, label: "Look upstream", keys: "left" },
  Command { id: Action.right, label: "Look downstream", keys: "right" },
  Command { id: Action.up, label: "Look up", keys: "shift+up" },
  Command { id: Action.down, label: "Look down", keys: "shift+down" },
  Command { id: Action.seasons, label: "Let the seasons run", keys: "s" },
  Command { id: Action.pause, label: "Pause", keys: "p" },
  Command { id: Action.hurry, label: "Hurry", keys: "h" },
  Command { id: Action.visit, label: "Follow a house", keys: "f" },
  Command { id: Action.choose, label: "Follow the house in the middle", keys: "m" },
  Command { id: Action.zoom_in, label: "Zoom in", keys: "i" },
  Command { id: Action.zoom_out, label: "Zoom out", keys: "o" },
  Command { id: Action.pull_back, label: "See the town", keys: "escape" },
]

// A finger that's moved this many meters along the slider hasn't just trembled.
const finger_slack = 20

// How far the middle of a pinch has gone, in pixels, and how much it has spread.
data Pinch { dx: F64 = 0.0, dy: F64 = 0.0, scale: F64 = 1.0 }

// No pinch keeps its middle still, so it only counts as a slide if it goes far and hardly spreads.
fn Pinch.is_a_slide(self) -> Bool { @dx.abs() + @dy.abs() > 60.0 and 0.87 < @scale < 1.15 }

var wishes: List<Wish> = []
var tapped: Vec2? = none
var is_paused = false
var is_hurrying = false
var pointers = gestures.Pointers.new()
var pinch: Pinch? = none
var listener = shortcuts.Listener()

pub live speed = if @is_paused { 0.0 } else if @is_hurrying { 3.0 } else { 1.0 }

// A level that has been asked for since the last frame, and so isn't in the report yet.
live wished_level =
  @wishes.filter_map(wish => if wish is :slide_river(_, meters) { meters } else { none }).last()

pub fn take_wishes() -> List<Wish> { replace(edit @wishes, []) }

// A tap isn't a wish, since only the scene knows which house is under it.
pub fn take_tap() -> Vec2? { @tapped.take() }

pub fn follow(house: Int) { @wishes.push(:follow(house)) }

pub fn keep_doorstep(house: Int, is_on: Bool) { @wishes.push(:keep_doorstep(house, is_on)) }

// How a house's switch has been turned since the last frame, which isn't in the report yet.
pub fn wished_switch(house: Int) -> Bool? {
  @wishes
    .filter_map(wish => if wish is :keep_doorstep(own, is_on) and own == house {
      is_on
    } else {
      none
    })
    .last()
}

pub fn press_key(event: KeyEvent) {
  if @listener.press(event, commands) is some(chosen) { perform(chosen) }
}

fn perform(chosen: Action) {
  match chosen {
    :raise => @wishes.push(:nudge_river(20))
    :lower => @wishes.push(:nudge_river(-20))
    :left => @wishes.push(:pan(vec2(0.1, 0)))
    :right => @wishes.push(:pan(vec2(-0.1, 0)))
    :up => @wishes.push(:pan(vec2(0, 0.1)))
    :down => @wishes.push(:pan(vec2(0, -0.1)))
    :seasons => @wishes.push(:toggle_seasons)
    :pause => @is_paused = not @is_paused
    :hurry => @is_hurrying = not @is_hurrying
    :visit => follow(Random.below(1_000_000))
    :choose => @tapped = vec2(0.5, 0.5)
    :zoom_in => @wishes.push(:zoom(vec2(0.5, 0.5), 1.5))
    :zoom_out => @wishes.push(:zoom(vec2(0.5, 0.5), 1 / 1.5))
    :pull_back => @wishes.push(:pull_back)
  }
}

fn fraction(x: F64, y: F64, event: PointerEvent) -> Vec2 {
  vec2(F32(x / max(event.width, 1.0)), F32(y / max(event.height, 1.0)))
}

// A finger and a pen's tip are button 0 too. A pinch lasts until its last finger has gone.
fn press(event: PointerEvent) {
  if event.button != 0 { return }
  @pointers.press(event)
  @pinch = if @pointers.count() > 1 { Pinch {} } else { none }
}

fn is_astray(event: PointerEvent) -> Bool { event.touch and fingers.are_astray }

fn pass_on(motion: Motion, event: PointerEvent) {
  if is_astray(event) { return }
  (place, by) = (fraction(motion.x, motion.y, event), fraction(motion.dx, motion.dy, event))
  if motion.pointer_count > 0 and @pinch is some(was) {
    now = Pinch { dx: was.dx + motion.dx, dy: was.dy + motion.dy, scale: was.scale * motion.scale }
    @wishes.push(if now.is_a_slide() { :pan(by) } else { :stray(by) })
    @pinch = now
  } else if motion.pointer_count > 0 {
    @wishes.push(:drag(place, by))
  }

  if motion.scale != 1.0 { @wishes.push(:zoom(place, F32(motion.scale))) }
}

fn lift(event: PointerEvent) {
  if @pointers.lift(event) and not is_astray(event) { @tapped = fraction(event.x, event.y, event) }
  @wishes.push(:let_go)
}

pub view Picture(on.ready: HTMLCanvasElement) {
  <canvas
    role="img"
    aria-label="Ten thousand houses on a riverbank, which climb on shared stilts as the water rises."
    on.mount={on.ready(element)}
    on.pointerdown={press(event)}
    on.pointermove={if @pointers.move(event) is some(motion) { pass_on(motion, event) }}
    on.pointerup={lift(event)}
    on.pointercancel={
      @pointers.cancel(event)
      @wishes.push(:let_go)
    }
    on.wheel.prevent={pass_on(gestures.wheel(event, always_zooms: true), event)}
  ></canvas>
}

pub view Toolbar(report: Report) {
  <div class="toolbar panel">
    <RiverSlider level={@wished_level else report.goal}/>
    <Tool does={:seasons} is_on={report.season != :by_hand}>
      <Icon name={icons.cloud_sun_rain}/>
    </Tool>
    <Tool does={:pause} is_on={@is_paused}><Icon name={icons.pause}/></Tool>
    <Tool does={:hurry} is_on={@is_hurrying}><Icon name={icons.fast_forward}/></Tool>
    <Tool does={:visit}><Icon name={icons.house}/></Tool>
    <Tool does={:pull_back}><Icon name={icons.maximize}/></Tool>
  </div>
}

// A finger may be the first of a pinch, so it only sets the river once it has slid a few pixels, or
// been lifted. Until then, `touched` has the levels where it landed and where it is.
view RiverSlider(level: Int) {
  var touched: (Int, Int)? = none
  var is_sliding = false
  live shown: Int = @touched?.1 else level

  fn move_to(meters: Int) {
    if fingers.are_astray { return }
    landed = @touched?.0 else meters
    if (meters - landed).abs() > finger_slack { @is_sliding = true }
    if fingers.count > 0 and not @is_sliding {
      @touched = (landed, meters)
    } else {
      @touched = none
      @wishes.push(:slide_river(level, meters))
    }
  }

  fn let_go() {
    if @touched.take() is some((_, meters)) and not fingers.are_astray {
      @wishes.push(:slide_river(level, meters))
    }

    @is_sliding = false
  }

  <label>
    "River"
    <input
      type="range"
      min="0"
      max={highest_flood / meter}
      value={@shown}
      on.input={move_to(value)}
      on.change={let_go()}
      on.pointerup={let_go()}
      on.pointercancel={let_go()}
      on.keydown={if event.key.starts_with("Arrow") { event.stop_propagation() }}
    />
  </label>
}

view Tool(does: Action, is_on: Bool? = none, children: view()) {
  command = commands.first_where(other => other.id == does) else return

  <button
    class="icon ghost"
    aria-label={command.label}
    aria-pressed={is_on}
    data-tip={command.label}
    data-tip-keys={command.keys}
    on.click={perform(does)}
  >
    children()
  </button>
}
