// Marks that answer the visitor: where the river has been asked to go, which house is followed, and
// where it used to live.
import gpu
import graphics { RenderPass }
import shading { Quad, Vec2, fract, rgb, saturate, sin, vec2 }
import ./house
import ./light { Light }
import ./paint { band, coat }

const chalk = rgb(0.9, 1, 1)
const gold = rgb(1, 0.7, 0.04)
const shadow = rgb(0, 0.03, 0.08)

// A dashed line, which fades as the river reaches it.
pub fn draw_goal(edit pass: RenderPass, level: F32, light: Light) {
  unit = -light.view.size.y / 700
  strength = saturate((level - light.water).abs() / 4)
  middle = vec2(light.view.top_left.x + light.view.size.x / 2, level)
  pass.draw_quads(
    gpu.Buffer.of([middle]),
    :premultiplied,
    at => Quad.rectangle(at, vec2(light.view.size.x, unit * 10), 0),
    (pixel, at) => {
      offset = (pixel.position_2d() - at) / unit
      dash = band(fract(offset.x / 22) - 0.5, 0.32, 0.05)
      var paint = shadow.opaque() * (band(offset.y, 2.6, 2) * 0.6)
      coat(edit paint, chalk, band(offset.y, 1.2, light.blur / unit))
      paint * (dash * strength)
    },
  )
}

// The house is drawn again inside its ring, in case others were hiding it.
pub fn draw_ring(edit pass: RenderPass, number: u32, floor: Vec2, light: Light) {
  radius = max(5.5, light.blur * 12) * (1 + 0.04 * sin(light.time * 6))
  pass.draw_quads(
    gpu.Buffer.of([floor + vec2(0, 2.5)]),
    :premultiplied,
    at => Quad.square(at, radius * 1.3),
    (pixel, at) => {
      pixels_off = ((pixel.position_2d() - at).length() - radius) / light.blur
      var paint = shadow.opaque() * (band(pixels_off, 2.5, 2) * 0.7)
      coat(edit paint, chalk, band(pixels_off, 1.1, 1))
      paint + house.color_at(pixel.position_2d() - floor, number, 1, light) * (1 - paint.a)
    },
  )
}

// A diamond around the doorstep, which is drawn over the water so that it shows at any depth.
pub fn draw_old_doorstep(edit pass: RenderPass, doorstep: Vec2, light: Light) {
  radius = max(2.4, light.blur * 10)
  pass.draw_quads(
    gpu.Buffer.of([doorstep]),
    :premultiplied,
    at => Quad.square(at, radius * 1.8),
    (pixel, at) => {
      offset = (pixel.position_2d() - at).abs()
      pixels_off = (offset.x + offset.y - radius) / light.blur

      // A dark edge sets it off from yellow houses. Its middle is clear, as a leg may stand there.
      var paint = shadow.opaque() * (band(pixels_off - 1.5, 5, 2) * 0.9)
      coat(edit paint, gold, band(pixels_off, 2, 1))
      paint
    },
  )
}
