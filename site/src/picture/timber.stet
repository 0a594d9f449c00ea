// A bundle of lashed poles. `at.x` is measured across it from its middle, and `at.y` along it from
// its anchor.
import math { pi }
import shading { Rgba, Vec2, exp, floor, fract, mix, noise, rgb, saturate, sin, smoothstep, vec2 }
import ./house { lamplight }
import ./light { Light }
import ./paint { band, coat, disc }

const wood = rgb(0.27, 0.135, 0.06)
pub const rope = rgb(0.72, 0.55, 0.3)
const pole_width = 0.8
const pole_length = 12

// `flare` is how much wider it is at the anchor, as a trunk is at its roots. `bow` runs from -1
// to 1.
pub data Bundle { length: F32 = 0, half_width: F32 = 0, flare: F32 = 0, bow: F32 = 0 }

// How far the bundle can reach to either side.
pub fn Bundle.extent(self) -> F32 { @half_width * (1.15 + @flare) + min(@length * 0.035, 5) }

pub fn Bundle.color_at(self, at: Vec2, light: Light) -> Rgba {
  along = saturate(at.y / max(@length, 0.01))
  half_width =
    @half_width * (mix(1.15, 0.85, along) + @flare * exp(-max(at.y, 0) / (@half_width * 1.8)))
  x = at.x - sin(along * pi) * @bow * min(@length * 0.035, 5)

  // The poles are staggered, so their ends are ragged, and each has its own shade.
  strand = x / half_width * @half_width / pole_width + 0.5
  stagger = noise(vec2(floor(strand) * 3, @bow * 50))
  shade = 0.55 + 0.9 * noise(vec2(floor(strand) * 5, floor(at.y / pole_length + stagger) * 3))
  seam = band(fract(strand + 0.5) - 0.5, 0.1, light.blur / pole_width) * saturate(half_width - 0.5)
  roundness = 1.15 - 0.6 * min((x / half_width).powi(2), 1)

  turn = (fract(at.y / pole_length + 0.1) - 0.5) * pole_length + x * 0.12
  lashing = band(turn, 0.2 + half_width * 0.035, light.blur)
  color = (wood * (shade * (1 - 0.7 * seam))).mix(rope, lashing * 0.45) * roundness
  overhang = half_width * 0.55 * (roundness - 0.6 + stagger * 0.7)
  cover =
    band(x, half_width, light.blur) * band(at.y - @length / 2, @length / 2 + overhang, light.blur)

  // After dark, lanterns light the way up the larger limbs.
  lit = light.night * smoothstep(1.2, 2, half_width)
  from_lantern = vec2(x - sin(floor(at.y / pole_length + 0.1) * 1.1) * half_width * 0.6, turn)
  lantern_light = lamplight * (lit * (0.03 + 0.3 * smoothstep(6, 0, from_lantern.length())))
  var paint = (color * (light.ambient + lantern_light)).opaque()
  coat(edit paint, lamplight, disc(from_lantern, 0.45, light.blur) * lit)
  paint * cover
}
