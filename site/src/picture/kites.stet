// What some households send up from the roof: a kite by day, and a paper lantern by night.
import shading { Quad, Rgba, Vec2, fract, rgb, saturate, sin, smoothstep, vec2 }
import ./house { lamplight, paint_of }
import ./light { Light }
import ./paint { band, box, coat, inside, line, trait_of }

pub fn is_flown_by(house: Int) -> Bool { house % 113 == 0 }

// Where it is, measured from the roof. Kites are reeled in before the lanterns are lit.
fn flight(house: u32, light: Light) -> Vec2 {
  luck = trait_of(house, 13)
  if light.night > 0.5 {
    risen = fract(light.time / 26 + luck)
    return vec2(risen * risen * 70 + sin(risen * 12 + luck * 50) * risen * 6, risen * 190)
  }

  gust = vec2(sin(light.time * 0.9 + luck * 70), sin(light.time * 1.7 + luck * 30) * 0.5) * 5
  (vec2(20, 26 + luck * 40) + gust) * smoothstep(0.5, 0, light.night)
}

pub fn quad(roof: Vec2, house: u32, light: Light) -> Quad {
  Quad.stroke(roof, roof + flight(house, light) + vec2(0, 0.1), 11)
}

pub fn color_at(from_roof: Vec2, house: u32, light: Light) -> Rgba {
  end = flight(house, light)
  at = from_roof - end
  if light.night > 0.5 {
    paper = box(at, 0.85 + at.y.clamp(-1, 1) * 0.2, 1.15, light.blur)
    glow = lamplight * rgb(1, 0.7, 0.6) * (0.9 - at.y.clamp(-1, 1) * 0.5)
    return glow.opaque() * (paper * smoothstep(0.5, 1, light.night) * smoothstep(190, 120, end.y))
  }

  var paint = rgb(0.9, 0.9, 0.9).opaque() * line(from_roof, Vec2.zero(), end, 0.04, light.blur)
  wave = sin(at.x * 1.3 - light.time * 7) * at.x * 0.12
  tail = band(at.x - 4, 4, light.blur) * band(at.y + 2.3 + at.x * 0.3 + wave, 0.13, light.blur)
  diamond = inside(at.x.abs() + at.y.abs() * 0.7 - 1.7, light.blur)
  cloth = paint_of(house).mix(rgb(1, 0.95, 0.85), saturate(at.x * at.y * 99))
  coat(edit paint, cloth, max(tail, diamond))
  (paint.rgb() * light.ambient).with_alpha(paint.a) * smoothstep(0.5, 0.4, light.night)
}
