// The terraced bank that the town stands on, and the bed below it.
import shading {
  Rgb, Rgba, Vec2, floor, fract, noise, random, rgb, saturate, sin, smoothstep, transparent, vec2,
}
import ../life/bank
import ./light { Light }
import ./paint { band, billows, coat, disc, inside }
import ./sky

// Everything that's behind the town.
pub fn backdrop(at: Vec2, light: Light) -> Rgb {
  depth = light.surface(at.x) - at.y
  crest = bank.crest(at.x)
  var land = transparent
  if at.y < crest + 30 {
    land = poplars(at, light)
    coat(edit land, ground(at, crest, light), inside(at.y - crest, light.blur))
  }

  lit = land.rgb() * light.ambient
  wet = light.murk(depth) * (1 - land.a * 0.55) + lit * rgb(0.16, 0.4, 0.4)
  if depth > light.blur { return wet }
  (sky.color_at(at, light) * (1 - land.a) + lit).mix(wet, inside(-depth, light.blur))
}

fn ground(at: Vec2, crest: F32, light: Light) -> Rgb {
  patches = billows(at / vec2(46, 14))
  grass = rgb(0.07, 0.16, 0.04).mix(rgb(0.26, 0.33, 0.08), patches)
  terrace = fract((at.y - bank.lowest_terrace) / (crest - bank.lowest_terrace) * 16)
  hillside = grass * (0.72 + 0.4 * terrace * smoothstep(1, 0.8, terrace))
  hillside.mix(
    bed(at, patches, light),
    smoothstep(5, 2 - light.water * 0.1, at.y + (patches - 0.5) * (3 + light.water * 0.1)),
  )
}

// Sandbars lie one behind another, with weed streaming from each.
fn bed(at: Vec2, patches: F32, light: Light) -> Rgb {
  var color = rgb(0.62, 0.5, 0.3) * (0.7 + 0.5 * patches) * (0.3 + 0.7 * smoothstep(-30, 3, at.y))
  for bar in 0..3 {
    top = -34 - 22 * F32(bar) + noise(vec2(at.x / 70, F32(bar) * 5)) * 16 - 8
    up = at.y - top
    x = at.x - up * 0.25 - sin(up * 0.3 - light.time * 1.2 + at.x * 0.05) * up * 0.09
    length = noise(vec2(x / 22, F32(bar) * 3)) * 34 - 14 + noise(vec2(floor(x / 2) * 3, 0)) * 8
    blade = band(fract(x / 2) * 2 - 1, 0.6 * saturate((length - up) / 8), light.blur)
    sand = rgb(0.5, 0.44, 0.26) * (0.6 + 0.6 * patches) * (0.25 + 0.75 * smoothstep(-20, 0, up))
    color = color.mix(rgb(0.06, 0.36, 0.08), blade).mix(sand, inside(up, light.blur))
  }

  color
}

fn poplars(at: Vec2, light: Light) -> Rgba {
  cell = floor(at.x / 7)
  (x, luck) = (cell * 7 + 3.5, random(cell.to_int_clamped(-9999, 9999)))
  height = 4 + luck * 7
  offset = at - vec2(x, bank.crest(x) + height * 0.7)
  crown = disc(vec2(offset.x, offset.y * 3.1 / height), 3.1, light.blur)
  leaves = rgb(0.05, 0.15, 0.06) * (0.9 + luck * 0.5 + saturate(offset.x * light.sun.x * 0.2))
  leaves.opaque() * (crown * inside(0.42 - noise(vec2(cell * 0.3, 2)), 0.001))
}
