// Which part of the valley the window shows. Pictures are measured in meters, with y running up.
import shading { Camera2d, Vec2, exp, mix, vec2 }

// The bottom of the riverbed is this high.
const floor: F32 = -95

// `aspect` is the window's width over its height.
pub type Camera {
  pub readonly center: Vec2 = vec2(0, 135),
  pub readonly height: F32 = 460,
  pub aspect: F32 = 1.6,
}

pub fn Camera.new() -> Camera { Camera {} }

pub fn Camera.view(self) -> Camera2d {
  size = vec2(@height * @aspect, -@height)
  Camera2d { top_left: @center - size / 2, size }
}

// Pulls back as the town grows, to keep its skyline in the picture.
pub fn Camera.glide(edit self, seconds: F32, skyline: F32) {
  ease = 1 - exp(-seconds * 0.7)
  @height = mix(@height, (skyline - floor) * 1.2 + 130, ease)
  @center = vec2(0, floor + @height / 2)
}
