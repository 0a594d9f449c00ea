// Which part of the valley the window shows. Pictures are measured in meters, with y running up. A
// place in the window runs from (0, 0) at its top left to (1, 1).
import shading { Camera2d, Vec2, exp, mix, vec2 }
import ./area { Area }

// The camera doesn't look below the floor, above the ceiling, or farther than `side` from the
// middle, unless it has to so that a followed party is clear of the panels.
const floor: F32 = -95
const ceiling: F32 = 1000
const side: F32 = 900
const closest: F32 = 45
const widest = ceiling - floor

// A followed party is shown from no closer than this, and with this much room around its joints.
const closest_framing: F32 = 90
const margin: F32 = 14

// The window, measured from its middle with y running up.
const whole_window = Area { low: vec2(-0.5, -0.5), high: vec2(0.5, 0.5) }

// A followed house, and all that should be seen with it.
pub data Subject { house: Vec2, extent: Area }

// `aspect` is the window's width over its height. Until it's zoomed, the camera frames the town.
// Once it's pulled back it `is_centering` too, until it's moved sideways. It `is_framing` a subject
// until the visitor zooms. `clear` is a part of the whole window that no panel covers, and `leeway`
// is how far out of bounds a subject has taken it.
pub type Camera {
  pub readonly center: Vec2 = vec2(0, 105),
  pub readonly height: F32 = 400,
  is_zoomed: Bool = false,
  is_centering: Bool = false,
  is_framing: Bool = false,
  pub aspect: F32 = 1.6,
  clear: Area = whole_window,
  wanted_height: F32 = 400,
  leeway: F32 = 0,
}

pub fn Camera.new() -> Camera { Camera {} }

pub fn Camera.view(self) -> Camera2d {
  size = vec2(@height * @aspect, -@height)
  Camera2d { top_left: @center - size / 2, size }
}

pub fn Camera.point_under(self, place: Vec2) -> Vec2 { @view().top_left + place * @view().size }

pub fn Camera.place_of(self, point: Vec2) -> Vec2 { (point - @view().top_left) / @view().size }

fn height_to_frame(skyline: F32) -> F32 { max((skyline - floor) * 1.08 + 85, 400) }

// Whether it's zoomed in from the view of the whole town, by more than rounding.
pub fn Camera.is_close_up(self, skyline: F32) -> Bool {
  @is_zoomed and @wanted_height < height_to_frame(skyline) * 0.99
}

// Chooses the largest gap between these parts of the window. A long strip is little use to a tree,
// so no side counts for more than one and a half times the other.
pub fn Camera.keep_clear_of(edit self, panels: [Area]) {
  var gaps: List<Area> = [whole_window]
  for panel in panels {
    covered = Area.of(from_middle(panel.low)).including(from_middle(panel.high))
    gaps = gaps.flat_map(gap => gap.without(covered))
  }

  @clear = gaps.max_by(gap => {
    size = gap.size() * vec2(@aspect, 1) * 1000
    (min(size.x, size.y * 1.5) * min(size.y, size.x * 1.5)).to_int_clamped()
  }) else whole_window
}

fn from_middle(place: Vec2) -> Vec2 { vec2(place.x - 0.5, 0.5 - place.y) }

pub fn Camera.glide(edit self, seconds: F32, skyline: F32, subject: Subject?) {
  if subject is some(followed) {
    @go_after(seconds, followed)
    return
  }

  @leeway *= exp(-seconds * 3)
  if @is_zoomed {
    @height = mix(@height, @wanted_height, 1 - exp(-seconds * 2))
  } else {
    ease = 1 - exp(-seconds * 1.2)
    bottom = mix(@center.y - @height / 2, floor, ease)
    @height = mix(@height, height_to_frame(skyline), ease)
    @center.y = bottom + @height / 2
    if @is_centering { @center.x = mix(@center.x, 0, ease) }
  }

  @keep_in_bounds()
}

fn Camera.go_after(edit self, seconds: F32, subject: Subject) {
  house = Area.of(subject.house).grown_by(margin)
  shown = if @is_framing { subject.extent.grown_by(margin) } else { house }
  if @is_framing {
    // The tenth to spare lets it lag behind a party that's growing.
    needed = shown.size() / (@clear.size() * vec2(@aspect, 1)) * 1.1
    @wanted_height = max(needed.x, needed.y).clamp(closest_framing, widest)
  }

  @height = mix(@height, @wanted_height, 1 - exp(-seconds * 2))

  // Each of these gives way to the next, so the house is in sight even if its party doesn't fit.
  var goal = @bounds(0).nearest(shown.middle())
  goal = @centers_showing(shown.grown_by(@height * 0.02)).nearest(goal)
  goal = @centers_showing(house).nearest(goal)
  @center = @center.mix(goal, 1 - exp(-seconds * 3))
  @leeway = (@center - @bounds(0).nearest(@center)).max_abs_component()
}

// The centers from which all of an area is clear of the panels, or else as much of it as can be.
fn Camera.centers_showing(self, area: Area) -> Area {
  size = vec2(@height * @aspect, @height)
  (least, most) = (area.high - @clear.high * size, area.low - @clear.low * size)
  middle = (least + most) / 2
  Area { low: least.min(middle), high: most.max(middle) }
}

pub fn Camera.pan(edit self, by: Vec2) {
  if by.x != 0 { @is_centering = false }
  @center -= vec2(by.x, if @is_zoomed { by.y } else { 0 }) * @view().size
  @keep_in_bounds()
}

// Whatever is at `place` stays there.
pub fn Camera.zoom(edit self, place: Vec2, scale: F32) {
  held = @point_under(place)
  @height = (@height / scale).clamp(closest, widest)
  (@is_zoomed, @is_framing, @wanted_height) = (true, false, @height)
  @center += held - @point_under(place)
  @keep_in_bounds()
}

pub fn Camera.start_framing(edit self) {
  (@is_zoomed, @is_framing, @wanted_height) = (true, true, @height)
}

pub fn Camera.pull_back(edit self) { (@is_zoomed, @is_centering) = (false, true) }

fn Camera.keep_in_bounds(edit self) { @center = @bounds(@leeway).nearest(@center) }

// Where the center may be.
fn Camera.bounds(self, leeway: F32) -> Area {
  room = max(side - @height * @aspect / 2, 0)
  lowest = floor + @height / 2
  Area { low: vec2(-room, lowest), high: vec2(room, max(ceiling - @height / 2, lowest)) }.grown_by(
    leeway
  )
}

test "zooming keeps what's under the pointer there" {
  var camera = Camera()
  before = camera.point_under(vec2(0.8, 0.6))
  camera.zoom(vec2(0.8, 0.6), 4)
  expect camera.height == 100 and (camera.point_under(vec2(0.8, 0.6)) - before).length() < 0.01
}

test "the valley can't be dragged out of sight" {
  var camera = Camera()
  camera.zoom(vec2(0.5, 0.5), 4)
  camera.pan(vec2(99, -99))
  expect (camera.point_under(vec2(0, 1)) - vec2(-900, -95)).length() < 0.01
}
