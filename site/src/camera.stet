// Which part of the valley the window shows. Pictures are measured in meters, with y running up. A
// place in the window runs from (0, 0) at its top left to (1, 1).
import shading { Camera2d, Vec2, exp, mix, vec2 }

// The camera never looks below the floor, above the ceiling, or farther than `side` from the
// middle.
const floor: F32 = -95
const ceiling: F32 = 1000
const side: F32 = 900
const closest: F32 = 45

// `aspect` is the window's width over its height. Until it's zoomed, the camera frames the town.
// Once it's pulled back it `is_centering` too, until it's moved sideways.
pub type Camera {
  pub readonly center: Vec2 = vec2(0, 105),
  pub readonly height: F32 = 400,
  is_zoomed: Bool = false,
  is_centering: Bool = false,
  pub aspect: F32 = 1.6,
  wanted_height: F32 = 400,
}

pub fn Camera.new() -> Camera { Camera {} }

pub fn Camera.view(self) -> Camera2d {
  size = vec2(@height * @aspect, -@height)
  Camera2d { top_left: @center - size / 2, size }
}

pub fn Camera.point_under(self, place: Vec2) -> Vec2 { @view().top_left + place * @view().size }

fn height_to_frame(skyline: F32) -> F32 { max((skyline - floor) * 1.08 + 85, 400) }

// Whether it's zoomed in from the view of the whole town, by more than rounding.
pub fn Camera.is_close_up(self, skyline: F32) -> Bool {
  @is_zoomed and @wanted_height < height_to_frame(skyline) * 0.99
}

pub fn Camera.glide(edit self, seconds: F32, skyline: F32, subject: Vec2?) {
  if @is_zoomed {
    @height = mix(@height, @wanted_height, 1 - exp(-seconds * 2))
    @center = @center.mix(subject else @center, 1 - exp(-seconds * 3))
  } else {
    ease = 1 - exp(-seconds * 1.2)
    bottom = mix(@center.y - @height / 2, floor, ease)
    @height = mix(@height, height_to_frame(skyline), ease)
    @center.y = bottom + @height / 2
    if @is_centering { @center.x = mix(@center.x, 0, ease) }
  }

  @keep_in_bounds()
}

pub fn Camera.pan(edit self, by: Vec2) {
  if by.x != 0 { @is_centering = false }
  @center -= vec2(by.x, if @is_zoomed { by.y } else { 0 }) * @view().size
  @keep_in_bounds()
}

// Whatever is at `place` stays there.
pub fn Camera.zoom(edit self, place: Vec2, scale: F32) {
  held = @point_under(place)
  @height = (@height / scale).clamp(closest, ceiling - floor)
  (@is_zoomed, @wanted_height) = (true, @height)
  @center += held - @point_under(place)
  @keep_in_bounds()
}

pub fn Camera.close_in(edit self) { (@is_zoomed, @wanted_height) = (true, min(@height, 130)) }

pub fn Camera.pull_back(edit self) { (@is_zoomed, @is_centering) = (false, true) }

fn Camera.keep_in_bounds(edit self) {
  room = max(side - @height * @aspect / 2, 0)
  y = max(min(@center.y, ceiling - @height / 2), floor + @height / 2)
  @center = vec2(@center.x.clamp(-room, room), y)
}

test "zooming keeps what's under the pointer there" {
  var camera = Camera()
  before = camera.point_under(vec2(0.8, 0.6))
  camera.zoom(vec2(0.8, 0.6), 4)
  expect camera.height == 100 and (camera.point_under(vec2(0.8, 0.6)) - before).length() < 0.01
}

test "the valley can't be dragged out of sight" {
  var camera = Camera()
  camera.zoom(vec2(0.5, 0.5), 4)
  camera.pan(vec2(99, -99))
  expect (camera.point_under(vec2(0, 1)) - vec2(-900, -95)).length() < 0.01
}
