// The last touches to a picture: a glow around bright things, and a gentle limit on brightness.
import graphics { Frame, Texture }
import shading { Rgb, Vec2, black, exp, tanh, transparent, vec2 }

const glow_height = 256

pub fn show(take frame: Frame, picture: Texture) {
  width = (glow_height * frame.width / frame.height).clamp(1, 1024)
  texel = vec2(1 / F32(width), 1 / F32(glow_height))
  var glow = frame.render_to_texture(width, glow_height, transparent, (edit pass) => {
    pass.fill(pixel => highlights(picture, pixel.uv, texel))
  })

  for stride in [vec2(texel.x, 0), vec2(0, texel.y)] {
    sharp = glow
    glow = frame.render_to_texture(width, glow_height, transparent, (edit pass) => {
      pass.fill(pixel => blurred(sharp, pixel.uv, stride))
    })
  }

  frame.render_to_screen(black, (edit pass) => pass.fill(pixel => {
    vignette = 1.04 - (pixel.uv - 0.5).length_squared() * 0.4
    ((picture.sample(pixel.uv) + glow.sample(pixel.uv) * 1.1).rgb() * vignette).map(soften)
  }))
}

fn highlights(picture: Texture, uv: Vec2, texel: Vec2) -> Rgb {
  var sum = black
  for k in 0..9 {
    offset = vec2(F32(k % 3 - 1), F32(k / 3 - 1)) * texel / 3
    color = picture.sample(uv + offset).rgb()
    sum += color * (max(color.r - 0.9, 0) / max(color.r, 0.9))
  }

  sum / 9
}

fn blurred(picture: Texture, uv: Vec2, stride: Vec2) -> Rgb {
  var sum = black
  for k in -4..=4 {
    sum += picture.sample(uv + stride * (F32(k) * 1.4)).rgb() * exp(-F32(k * k) / 7)
  }

  sum / 4.6
}

// Deepens the shadows, and lets bright colors fade gently to white.
fn soften(light: F32) -> F32 {
  amount = max(light, 0.00001).pow(1.22) * 1.16
  if amount < 0.6 { amount } else { 0.6 + 0.4 * tanh(min(amount - 0.6, 4) / 0.4) }
}
