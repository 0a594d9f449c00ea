// A house, drawn in meters from the middle of its floor. Its number decides how it looks.
import shading {
  Rgb, Rgba, Vec2, floor, fract, noise, rgb, saturate, sin, smoothstep, transparent, vec2,
}
import ./light { Light }
import ./paint { band, box, coat, line, trait_of }

pub const lamplight = rgb(3.4, 1.75, 0.45)

const paints: [Rgb; 7] = [
  rgb(0.9, 0.17, 0.1),
  rgb(0.95, 0.86, 0.68),
  rgb(0.04, 0.56, 0.52),
  rgb(0.98, 0.56, 0.05),
  rgb(0.95, 0.36, 0.46),
  rgb(0.13, 0.42, 0.9),
  rgb(0.58, 0.36, 0.85),
]

// The town begins in fifteen quarters, each of one color.
pub fn paint_of(house: u32) -> Rgb {
  paints[house / 667 % 7].mix(rgb(0.95, 0.9, 0.8), trait_of(house, 0).powi(3) * 0.5)
    * (0.78 + 0.3 * trait_of(house, 1))
}

// `lift` is how far the house is above its doorstep.
pub fn color_at(at: Vec2, house: u32, lift: F32, light: Light) -> Rgba {
  blur = light.blur
  (half_width, height) = (1.6 + trait_of(house, 2) * 0.6, 2.9 + trait_of(house, 3).powi(3) * 2.2)
  mirrored = vec2(if house % 2 == 0 { at.x } else { -at.x }, at.y)

  // A soft shadow sets it off from the houses behind.
  shadow = smoothstep(half_width + 2, half_width * 0.6, (at - vec2(0, 3)).length()) * 0.55
  var paint = chores(mirrored, house, half_width, height, light)
  paint.a += shadow * (1 - paint.a)

  sunlit = 1 + at.x / half_width * light.sun.x * 0.16
  shadowed =
    (0.62 + 0.38 * smoothstep(0, 2, at.y)) * (1 - 0.35 * smoothstep(height - 0.7, height, at.y))
  wall = box(at - vec2(0, height / 2), half_width, height / 2, blur)
  coat(edit paint, paint_of(house) * (sunlit * shadowed), wall)
  coat(edit paint, rgb(0.12, 0.055, 0.03), box(mirrored - vec2(0.75, 0.95), 0.36, 0.95, blur))
  coat(edit paint, rgb(0.22, 0.11, 0.05), box(at, half_width + 0.6, 0.17, blur) * saturate(lift))

  eaves = at - vec2(0, height)
  tiles =
    rgb(0.42, 0.11, 0.05).mix(paint_of(house) * 0.42, smoothstep(0.1, 0.5, trait_of(house, 4)))
  courses = 1 - 0.25 * band(fract(eaves.y * 2) - 0.5, 0.1, blur * 2)
  coat(edit paint, tiles * (sunlit * sunlit * courses), roof(eaves, half_width + 0.45, house, blur))

  paint = (paint.rgb() * light.ambient).with_alpha(paint.a)
  add_windows(edit paint, mirrored, house, height, wall, light)
  paint
}

// Most roofs are gabled or hipped, and a few are domed or swept like a pagoda's.
fn roof(at: Vec2, half_width: F32, house: u32, blur: F32) -> F32 {
  (style, inward) = (trait_of(house, 5), saturate(1 - at.x.abs() / half_width))
  top = if style < 0.5 {
    inward * 1.8
  } else if style < 0.82 {
    min(inward * 2.6, 1.1)
  } else if style < 0.94 {
    inward * inward * 2.7
  } else {
    (inward * (2 - inward)).sqrt() * 1.9
  }

  band(at.x, half_width, blur) * band(at.y - top / 2, top / 2 + 0.1, blur)
}

// Each household lights its lamp at its own time, and the light spills onto the wall.
inline fn add_windows(
  edit paint: Rgba,
  at: Vec2,
  house: u32,
  height: F32,
  wall: F32,
  light: Light,
) {
  // A window has to be brighter to be seen from afar, and would be glaring from close by.
  gain = 0.55 + min(light.blur, 1.1)
  lamp = smoothstep(0, 0.08, light.night + light.dusk * 0.12 - 0.09 - trait_of(house, 6) * 1.05)
  downstairs = at - vec2(-0.6, 1.75)
  var panes = box(downstairs, 0.48, 0.5, light.blur)
    * (1 - max(band(downstairs.x, 0.04, light.blur), band(downstairs.y, 0.04, light.blur)))
  if height > 4 {
    panes += box(vec2(at.x.abs() - 0.7, at.y - height + 1), 0.3, 0.38, light.blur)
  }

  spill = lamp * wall * 0.09 * smoothstep(3.8, 0, downstairs.length()) * gain
  paint += (paint_of(house) * (lamplight + rgb(0, 0.5, 1)) * spill).with_alpha(0)
  coat(
    edit paint,
    (light.zenith * 0.12).mix(lamplight * (gain * (0.6 + trait_of(house, 7))), lamp),
    panes,
  )
}

// Some houses have their laundry out, and a few have a fire lit.
fn chores(at: Vec2, house: u32, half_width: F32, height: F32, light: Light) -> Rgba {
  chore = trait_of(house, 8)
  if chore < 0.4 { return laundry(at - vec2(half_width, 2.9), house, light) }
  if chore < 0.9 { return transparent }

  up = at.y - height - 1.8
  drift = at.x - 1 - sin(up * 1.5 - light.time * 2 + chore * 300) * up * 0.13
  puffs = noise(vec2(chore * 900, up - light.time * 1.2))
  var paint = rgb(0.9, 0.9, 0.92).opaque() * (
    smoothstep(0.3 + up.abs() * 0.25, 0, drift.abs()) * saturate(up * 4) * smoothstep(9, 6, at.y)
      * puffs
  )
  coat(edit paint, rgb(0.3, 0.13, 0.09), box(vec2(at.x - 1, up + 0.9), 0.25, 0.9, light.blur))
  paint
}

fn laundry(at: Vec2, house: u32, light: Light) -> Rgba {
  swung = at.x + at.y * 0.35 * sin(light.time * 3 + trait_of(house, 9) * 40 + at.x * 0.9)
  peg = floor(swung).clamp(0, 2)
  luck = fract(trait_of(house, 10) * 37 + peg * 0.41)
  drop = 0.45 + luck * 0.3
  cloth = rgb(1, 0.98, 0.94)
    .mix(paints[(luck * 7).to_int_clamped(0, 6)], floor(fract(luck * 23) * 1.7) * 0.8)
  var paint = cloth.opaque() * box(vec2(swung - peg - 0.55, at.y + drop), 0.33, drop, light.blur)
  coat(edit paint, rgb(0.2, 0.11, 0.05), line(at, vec2(0, 0), vec2(3.1, 0), 0.06, light.blur))
  paint
}

// The stone step that a house leaves behind, with a mat in its color.
pub fn doorstep_at(at: Vec2, house: u32, light: Light) -> Rgba {
  var paint = rgb(0.42, 0.42, 0.36).opaque() * box(at + vec2(0, 0.25), 1.3, 0.25, light.blur)
  coat(edit paint, paint_of(house) * 0.8, box(at - vec2(0, 0.25), 0.8, 0.25, light.blur))
  (paint.rgb() * light.ambient).with_alpha(paint.a)
}
