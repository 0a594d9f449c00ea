// Shapes for shaders. Each returns how much of a pixel it covers, where `blur` is the pixel's
// width. One that's smaller than a pixel fades and doesn't flicker, which matters for distant
// windows.
import shading { Rgb, Rgba, Vec2, noise, random, saturate, vec2 }
import ../rules/point { Point, meter }

pub fn in_meters(at: Point) -> Vec2 { vec2(F32(at.x) / meter, F32(at.y) / meter) }

// Wherever `distance` is negative.
pub fn inside(distance: F32, blur: F32) -> F32 { saturate(0.5 - distance / blur) }

pub fn band(offset: F32, half_width: F32, blur: F32) -> F32 {
  inside(offset - half_width, blur) - inside(offset + half_width, blur)
}

pub fn box(offset: Vec2, half_width: F32, half_height: F32, blur: F32) -> F32 {
  band(offset.x, half_width, blur) * band(offset.y, half_height, blur)
}

pub fn disc(offset: Vec2, radius: F32, blur: F32) -> F32 { band(offset.length(), radius, blur) }

pub fn line(at: Vec2, from: Vec2, to: Vec2, radius: F32, blur: F32) -> F32 {
  along = saturate((at - from).dot(to - from) / max((to - from).length_squared(), 0.0001))
  disc(at - from.mix(to, along), radius, blur)
}

// Paints a color over what's there, which is premultiplied.
pub inline fn coat(edit paint: Rgba, color: Rgb, cover: F32) {
  paint = paint.mix(color.opaque(), cover)
}

// The random number for one trait of one thing.
pub inline fn trait_of(thing: u32, which: u32) -> F32 { random(thing *% 16 +% which) }

pub fn billows(at: Vec2) -> F32 {
  noise(at) * 0.52
    + noise(at * 2.1 + 7) * 0.27
    + noise(at * 4.3 + 3) * 0.14
    + noise(at * 9.1) * 0.07
}
