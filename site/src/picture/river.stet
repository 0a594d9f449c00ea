// The water, which is laid over a picture of everything else.
import graphics { Texture }
import shading { Rgb, Vec2, exp, noise, rgb, saturate, sin, smoothstep, vec2 }
import ./light { Light }
import ./paint { band, inside }

pub fn color_at(at: Vec2, scene: Texture, light: Light) -> Rgb {
  depth = light.surface(at.x) - at.y
  dry = look(scene, at, light)
  if depth < -2 * light.blur - 0.2 { return dry }

  waver = sin(at.y * 0.21 + light.time * 1.6 + sin(at.x * 0.04) * 2) * 0.4 * saturate(depth / 9)
  var wet =
    (look(scene, at + vec2(waver, 0), light) * rgb(0.72, 0.95, 0.98)).mix(light.murk(depth), 0.24)
  wet += rgb(0.1, 0.22, 0.18) * light.ambient * sunbeams(at.x, max(depth, 0), light)

  // The town is mirrored in the top of the water, in streaks that drift downstream.
  ripple = noise(vec2(at.x / 13 - light.time * 0.6, depth / 1.3 + light.time * 0.4))
  mirrored =
    look(scene, vec2(at.x + (ripple - 0.5) * (1 + depth * 0.2), light.water + depth * 2.4), light)
  wet = wet.mix(mirrored, exp(-max(depth, 0) / (14 + light.water * 0.09)) * (0.16 + 0.36 * ripple))

  foam = band(depth, 0.12 + light.blur * 0.4, light.blur) * (0.3 + 0.6 * ripple)
  dry.mix(wet, inside(-depth, light.blur)).mix(light.horizon * 0.5 + light.ambient * 0.55, foam)
}

inline fn look(scene: Texture, at: Vec2, light: Light) -> Rgb {
  scene.sample((at - light.view.top_left) / light.view.size).rgb()
}

fn sunbeams(x: F32, depth: F32, light: Light) -> F32 {
  slanted = x + depth * light.sun.x * 0.4
  beams =
    noise(vec2(slanted / 37, light.time * 0.22)) * noise(vec2(slanted / 11, light.time * 0.35))
  smoothstep(0.15, 0.9, beams) * exp(-depth / 110) * saturate(depth / 20)
}
