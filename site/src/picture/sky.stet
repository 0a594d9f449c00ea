// The sky and the far mountains.
import shading {
  Rgb, Vec2, exp, floor, fract, gray, noise, random, rgb, saturate, sin, smoothstep, vec2,
}
import ./light { Light }
import ./paint { billows, disc, inside }
import ./weather { rainbow }

pub fn color_at(at: Vec2, light: Light) -> Rgb {
  // The horizon rises with the viewer, who's afloat, and far things slide by slowly.
  middle = light.view.top_left.x + light.view.size.x / 2
  far = vec2(at.x - middle * 0.6, at.y - light.water * 0.62)
  var color =
    light.zenith.mix(light.horizon, exp(-max(far.y - 150, 0) / (120 + light.water * 0.35)))
  color += stars(far, light) + sun_and_moon(far, light)
  color = behind_clouds(color, far, light)
  color += rainbow(far, light)
  for range in 0..3 {
    nearness = F32(range) / 2
    color = behind_mountains(color, far + vec2(middle * 0.3 * nearness, 0), nearness, light)
  }

  color
}

fn place_in_sky(direction: Vec2, light: Light) -> Vec2 {
  vec2(direction.x * (230 + light.water * 1.2), 185 + direction.y * (115 + light.water * 1.1))
}

fn sun_and_moon(far: Vec2, light: Light) -> Rgb {
  (from_sun, from_moon) =
    (far - place_in_sky(light.sun, light), far - place_in_sky(light.moon, light))
  sunshine = disc(from_sun, 13, 2) * 3 + exp(-from_sun.length() / 45) * 0.6
  crescent = disc(from_moon, 15, light.blur) * (1 - 0.97 * disc(from_moon - vec2(7, 3), 14, 2))
  moonshine = crescent * 1.8 + exp(-from_moon.length() / 60) * 0.07
  rgb(1, 0.85, 0.55).mix(rgb(1.2, 0.5, 0.15), light.dusk) * (sunshine * (1 - light.night))
    + rgb(0.75, 0.85, 1) * (moonshine * light.night)
}

fn stars(far: Vec2, light: Light) -> Rgb {
  cell = (far / 17).map(floor)
  luck = random((cell.x * 131 + cell.y * 7919).to_int_clamped(-999_999, 999_999))
  center = (cell + vec2(fract(luck * 91), fract(luck * 537)) * 0.7 + 0.15) * 17
  twinkle = 0.75 + 0.25 * sin(light.time * 2 + luck * 400)
  gray(
    disc(far - center, min(light.blur, 0.5), light.blur) * luck.powi(7) * twinkle
      * light.night.powi(3)
  )
}

fn behind_clouds(sky: Rgb, far: Vec2, light: Light) -> Rgb {
  place = vec2((far.x - light.time * 4) / 230, far.y / 62)
  density = billows(place) + (noise(far / vec2(9, 5)) - 0.5) * 0.025
  threshold = 0.55 - light.rain * 0.14
  cover = smoothstep(threshold, threshold + 0.09, density) * smoothstep(170, 280, far.y)
  lit = saturate(0.55 + (density - billows(place + vec2(light.sun.x * 0.08, 0.16))) * 5)
  bright = light.ambient * (1 - 0.45 * light.night)
    + rgb(0.3, -0.08, -0.05) * (light.dusk * (1 - light.night))
  sky.mix(light.zenith.mix(light.horizon, 0.42).mix(bright, lit), cover * 0.88)
}

fn behind_mountains(sky: Rgb, far: Vec2, nearness: F32, light: Light) -> Rgb {
  ridge = 150
    - nearness * 48
    + billows(vec2(far.x / 190 + nearness * 31, nearness * 9)) * (150 - nearness * 40)
  treetops = noise(vec2(far.x / 1.7, 0)) * 2.4 * nearness * nearness
  gullies = noise(vec2(far.x / 16 + noise(far / 30) * 2, far.y / 45))
  rock = rgb(0.16, 0.25, 0.46).mix(rgb(0.07, 0.22, 0.2), nearness) * light.ambient
    * (0.88 + 0.24 * gullies)
  mist = saturate(0.5 - nearness * 0.36 + (ridge - far.y) / 300)
  sky.mix(
    rock.mix(light.horizon.mix(light.zenith, 0.35), mist),
    inside(far.y - ridge - treetops, light.blur),
  )
}
