// What the keys and the toolbar's buttons do.
import shading { vec2 }
import widgets/shortcuts { Command }
import ./wishes

pub type Action =
  | raise
  | lower
  | seasons
  | pause
  | hurry
  | visit
  | choose
  | zoom_in
  | zoom_out
  | pull_back
  | left
  | right
  | up
  | down

const commands: List<Command<Action>> = [
  Command { id: Action.raise, label: "Raise the river", keys: "up" },
  Command { id: Action.lower, label: "Lower the river", keys: "down" },
  Command { id: Action.left, label: "Look upstream", keys: "left" },
  Command { id: Action.right, label: "Look downstream", keys: "right" },
  Command { id: Action.up, label: "Look up", keys: "shift+up" },
  Command { id: Action.down, label: "Look down", keys: "shift+down" },
  Command { id: Action.seasons, label: "Let the seasons run", keys: "s" },
  Command { id: Action.pause, label: "Pause", keys: "p" },
  Command { id: Action.hurry, label: "Hurry", keys: "h" },
  Command { id: Action.visit, label: "Follow a house", keys: "f" },
  Command { id: Action.choose, label: "Follow the house in the middle", keys: "m" },
  Command { id: Action.zoom_in, label: "Zoom in", keys: "i" },
  Command { id: Action.zoom_out, label: "Zoom out", keys: "o" },
  Command { id: Action.pull_back, label: "See the town", keys: "escape" },
]

pub var is_paused = false
pub var is_hurrying = false
var listener = shortcuts.Listener()

pub live speed = if @is_paused { 0.0 } else if @is_hurrying { 3.0 } else { 1.0 }

pub fn command_for(does: Action) -> Command<Action>? { commands.first_where(one => one.id == does) }

pub fn press_key(event: KeyEvent) {
  if @listener.press(event, commands) is some(chosen) { perform(chosen) }
}

pub fn perform(chosen: Action) {
  match chosen {
    :raise => wishes.make(:nudge_river(20))
    :lower => wishes.make(:nudge_river(-20))
    :left => wishes.make(:pan(vec2(0.1, 0)))
    :right => wishes.make(:pan(vec2(-0.1, 0)))
    :up => wishes.make(:pan(vec2(0, 0.1)))
    :down => wishes.make(:pan(vec2(0, -0.1)))
    :seasons => wishes.make(:toggle_seasons)
    :pause => @is_paused = not @is_paused
    :hurry => @is_hurrying = not @is_hurrying
    :visit => wishes.make(:follow(Random.below(1_000_000)))
    :choose => wishes.tap(vec2(0.5, 0.5))
    :zoom_in => wishes.make(:zoom(vec2(0.5, 0.5), 1.5))
    :zoom_out => wishes.make(:zoom(vec2(0.5, 0.5), 1 / 1.5))
    :pull_back => wishes.make(:pull_back)
  }
}
