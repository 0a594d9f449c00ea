// Canoes.
import gpu
import graphics { RenderPass }
import shading { Quad, Rgba, Vec2, direction, mix, rgb, saturate, sin, vec2 }
import ../life/bank { house_count }
import ../life/builders { foot_under }
import ../life/valley { Valley }
import ./house { lamplight, paint_of }
import ./layer { Layer }
import ./light { Light }
import ./paint { band, box, coat, disc, in_meters, line, trait_of }
import ./person

const spar = rgb(0.3, 0.13, 0.06)

// A canoe and its paddler, who faces along the x axis.
pub fn canoe(at: Vec2, owner: u32, light: Light) -> Rgba {
  blur = light.blur
  stroke = sin(light.time * 5 + F32(owner)) * 0.8
  var paint = person.color_at(at - vec2(-1, 0.45), owner, person.paddling(stroke), blur)
  sheer = (at.x / 3).powi(4)
  hull = band(at.x, 3, blur) * band(at.y - 0.15 - sheer * 0.75, 0.38 * saturate(1.1 - sheer), blur)
  coat(
    edit paint,
    rgb(0.07, 0.03, 0.015).mix(paint_of(owner), saturate((at.y - sheer * 0.4 - 0.3) * 6) * 0.7),
    hull,
  )
  coat(edit paint, spar, line(at, vec2(-0.5, 1.3), vec2(stroke - 0.2, -0.5), 0.07, blur))
  paint
}

// The canoes of people who are off duty. Each circles the leg under one of the town's joints,
// which are evenly chosen, so they gather as the legs grow fewer.
pub type Fleet { boats: List<Boat> }

data Boat { owner: u32, before: F32, mooring: F32 }

const houses_per_boat = 40
const boat_count = house_count / houses_per_boat

pub fn Fleet.new(valley: Valley) -> Fleet {
  Fleet {
    boats: List
      .filled_by(boat_count, k => {
        mooring = mooring_of(k, valley)
        Boat { owner: u32(k * houses_per_boat), before: mooring, mooring }
      })
      .sorted_by(boat => (boat.lane() * 100).to_int_clamped()),
  }
}

fn mooring_of(boat: Int, valley: Valley) -> F32 {
  foot = foot_under(valley.town.frame, boat * valley.joints.size / boat_count)
  in_meters(valley.town.frame.doorsteps[foot]).x
}

pub fn Fleet.update(edit self, valley: Valley) {
  for edit boat in @boats {
    boat.before = boat.mooring
    boat.mooring += (mooring_of(boat.owner / houses_per_boat, valley) - boat.mooring).clamp(-1, 1)
  }
}

pub fn Fleet.draw(self, edit pass: RenderPass, layer: Layer, between: F32, light: Light) {
  pass.draw_quads(
    gpu.Buffer.of(@boats),
    :premultiplied,
    boat => boat.quad(between, light),
    (pixel, boat) => layer.tint(boat.color_at((pixel.uv - 0.5) * 12, light), light),
  )
}

// How far toward the viewer it keeps.
fn Boat.lane(self) -> F32 { trait_of(@owner, 12) }

// It's foreshortened as it turns at each end of its round.
fn Boat.quad(self, between: F32, light: Light) -> Quad {
  radius = 26 + trait_of(@owner, 13).powi(2) * 120
  round = direction(light.time * 7 / radius + trait_of(@owner, 14) * 99)
  x = mix(@before, @mooring, between) + round.y * radius
  center = vec2(x, light.surface(x) - @lane() * (9 + light.water * 0.04) * (1 + round.x * 0.4))
  Quad { center, across: vec2((round.x * 5).clamp(-1, 1) * 8, 0), down: vec2(0, 8) }
}

fn Boat.color_at(self, at: Vec2, light: Light) -> Rgba {
  var paint = canoe(at, @owner, light)
  if trait_of(@owner, 15) < 0.4 {
    belly = saturate((5.6 - at.y) / 4.6).sqrt() * 1.3
    sail = box(at - vec2(belly, 3.3), belly, 2.3, light.blur)
    coat(
      edit paint,
      paint_of(@owner).mix(rgb(1, 0.95, 0.85), band(at.y - 2.2, 0.35, light.blur)),
      sail,
    )
    coat(edit paint, spar, box(at - vec2(0, 3), 0.07, 2.8, light.blur))
  }

  paint = (paint.rgb() * (light.ambient + lamplight * (light.night * 0.05))).with_alpha(paint.a)
  shimmer = box(at - vec2(2.6 + sin(at.y * 5 + light.time * 4) * 0.2, -2.6), 0.25, 2, light.blur)
  coat(
    edit paint,
    lamplight,
    (disc(at - vec2(2.6, 1.4), 0.3, light.blur) + shimmer * 0.1) * light.night,
  )
  paint
}
