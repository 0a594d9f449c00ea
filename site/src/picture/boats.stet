// Canoes.
import shading { Rgba, Vec2, rgb, saturate, sin, vec2 }
import ./house { paint_of }
import ./light { Light }
import ./paint { band, box, coat, disc, line }

pub const skin = rgb(0.3, 0.13, 0.06)

// A canoe and its paddler, who faces along the x axis.
pub fn canoe(at: Vec2, owner: u32, light: Light) -> Rgba {
  blur = light.blur
  var paint =
    (paint_of(owner) + 0.15).opaque() * line(at, vec2(-1, 0.3), vec2(-0.9, 1.1), 0.28, blur)
  coat(edit paint, skin, disc(at - vec2(-0.85, 1.6), 0.25, blur))
  coat(
    edit paint,
    rgb(0.85, 0.7, 0.35),
    box(at - vec2(-0.85, 1.9), saturate(2.1 - at.y) * 1.6, 0.2, blur),
  )

  sheer = (at.x / 3).powi(4)
  hull = band(at.x, 3, blur) * band(at.y - 0.15 - sheer * 0.75, 0.38 * saturate(1.1 - sheer), blur)
  coat(
    edit paint,
    rgb(0.07, 0.03, 0.015).mix(paint_of(owner), saturate((at.y - sheer * 0.4 - 0.3) * 6) * 0.7),
    hull,
  )
  stroke = sin(light.time * 5 + F32(owner)) * 0.8
  coat(edit paint, skin, line(at, vec2(-0.4, 1.3), vec2(stroke - 0.7, -0.5), 0.07, blur))
  paint
}
