// The rain that brings the flood, and the rainbow that follows it.
import shading { Rgb, Vec2, floor, fract, noise, rgb, saturate, smoothstep, vec2 }
import ./light { Light }
import ./paint { band }

// Rain is near the viewer, so its streaks are the same size however far the camera has zoomed.
pub fn behind_rain(color: Rgb, at: Vec2, light: Light) -> Rgb {
  scale = 110 / -light.view.size.y
  near = (at - light.view.top_left) * scale
  slanted = near.x + near.y * 0.18
  luck = noise(vec2(floor(slanted), 0))
  drop = smoothstep(0.12, 0, fract(near.y / 37 + light.time * (1.3 + luck) + luck * 91))
  streak = band(fract(slanted) - 0.5, 0.06, light.blur * scale) * drop
  strength = smoothstep(0.6, 1, light.rain) * saturate(at.y - light.water)
  color.mix(light.horizon + light.ambient * 0.3, streak * strength * 0.4)
}

// `far` is a place in the sky.
pub fn rainbow(far: Vec2, light: Light) -> Rgb {
  across = ((far - vec2(60, 20)).length() - 250 - light.water * 1.1) / (12 + light.water * 0.05)
  spectrum =
    rgb(across - 0.5, across, across + 0.5).map(offset => smoothstep(0.75, 0, offset.abs()))
  is_clearing = smoothstep(0.03, 0.2, light.rain) * smoothstep(0.85, 0.6, light.rain)
  spectrum * (0.3 * is_clearing * (1 - light.night) * smoothstep(40, 70, light.water))
}
