// The hour and the weather, by which everything is colored.
import math { tau }
import shading { Camera2d, Rgb, Vec2, cos, exp, rgb, sin, smoothstep, vec2 }

const day_seconds = 105.0

// `blur` is the width of a pixel in meters. `sun` and `moon` run from -1 to 1 across the sky, and
// from 0 at the horizon to about 1 overhead. `night`, `dusk` and `rain` run from 0 to 1.
pub data Light {
  time: F32,
  view: Camera2d,
  blur: F32,
  water: F32,
  rain: F32,
  night: F32,
  dusk: F32,
  sun: Vec2,
  moon: Vec2,
  zenith: Rgb,
  horizon: Rgb,
  ambient: Rgb,
}

pub fn Light.new(time: F64, view: Camera2d, blur: F32, water: F32, rain: F32) -> Light {
  hour = F32(time % day_seconds / day_seconds * tau) + 0.25
  sun = vec2(-cos(hour), sin(hour) * 0.7 + 0.3)
  night = smoothstep(0.16, -0.16, sun.y)
  dusk = smoothstep(0.62, 0.14, sun.y) * smoothstep(-0.24, 0.1, sun.y)
  cloud = rgb(0.42, 0.5, 0.6).mix(rgb(0.016, 0.024, 0.06), night)
  zenith = rgb(0.1, 0.36, 0.8).mix(rgb(0.16, 0.15, 0.42), dusk).mix(rgb(0.007, 0.014, 0.06), night)
  horizon = rgb(0.78, 0.88, 0.9).mix(rgb(0.04, 0.085, 0.22), night).mix(rgb(1.3, 0.52, 0.22), dusk)
  ambient = rgb(1.08, 1.04, 0.97).mix(rgb(1.1, 0.68, 0.5), dusk).mix(rgb(0.09, 0.12, 0.25), night)
  Light {
    // An F32 would lose the fractions of a second after a few hours.
    time: F32(time % 7200.0),
    view,
    blur,
    water,
    rain,
    night,
    dusk,
    sun,
    moon: vec2(cos(hour) * 0.7 + 0.2, -sin(hour) * 1.1 - 0.1),
    zenith: zenith.mix(cloud * 0.5, rain * 0.35),
    horizon: horizon.mix(cloud * 1.4, rain * 0.2),
    ambient: ambient * (1 - 0.15 * rain),
  }
}

// The height of the waves at `x`. They're too small to wet a house.
pub fn Light.surface(self, x: F32) -> F32 {
  @water + 0.5 * sin(x * 0.09 - @time * 1.3) + 0.25 * sin(x * 0.23 + @time * 1.9)
}

// The color of open water, this many meters down.
pub fn Light.murk(self, depth: F32) -> Rgb {
  rgb(0.01, 0.085, 0.2).mix(rgb(0.06, 0.42, 0.52), exp(-max(depth, 0) / 130))
    * (@ambient * 0.85 + rgb(0.04, 0.06, 0.12))
}
