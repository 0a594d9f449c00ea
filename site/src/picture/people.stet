// The porters, who paddle, dive and climb, and the rafts where they stack the spare timber.
import gpu
import graphics { RenderPass }
import shading { Quad, Rgba, Vec2, floor, fract, noise, rgb, saturate, sin, vec2 }
import ../life/valley { Valley }
import ../rules/frame { Frame, LimbId }
import ../rules/point { meter }
import ./boats
import ./house { lamplight }
import ./layer { Layer }
import ./light { Light }
import ./paint { band, box, coat, disc, in_meters, trait_of }
import ./person
import ./piece { party_joint, place_number }
import ./timber { rope }

// Poles that aren't in use are drawn paler, so that they show against those that are.
const loose_wood = rgb(0.8, 0.5, 0.17)

// A porter goes `from` one place `to` another in the course of a step. One who is working on a
// limb is picked out with that limb's `joint`.
data Walker { number: u32, from: Vec2, to: Vec2, load: F32, is_afloat: Bool, joint: u32? }
data Stack { x: F32, poles: F32 }

pub type People { walkers: gpu.Buffer<Walker>, stacks: gpu.Buffer<Stack>, last_seen: List<Vec2> }

pub fn People.new(valley: Valley) -> People {
  var last_seen = valley.town.porters.map(porter => in_meters(porter.at))
  People { walkers: walkers_of(valley, edit last_seen), stacks: stacks_of(valley), last_seen }
}

pub fn People.update(edit self, valley: Valley) {
  @walkers = walkers_of(valley, edit @last_seen)
  @stacks = stacks_of(valley)
}

fn walkers_of(valley: Valley, edit last_seen: List<Vec2>) -> gpu.Buffer<Walker> {
  water = F32(valley.waterline) / meter
  now = valley.town.porters.map(porter => in_meters(porter.at))
  walkers = valley.crew.errands.map(errand => {
    (from, to) = (last_seen[errand.porter], now[errand.porter])
    is_afloat = (to.y - water).abs() < 2.5 and (from.y - water).abs() < 4
    Walker {
      number: u32(errand.porter),
      from,
      to,
      load: F32(valley.town.porters[errand.porter].load),
      is_afloat,
      joint: errand.workplace().map(limb => joint_of(limb, valley.town.frame)),
    }
  })

  last_seen = now
  gpu.Buffer.of(walkers)
}

fn joint_of(limb: LimbId, frame: Frame) -> u32 {
  count = frame.joints.size
  party_joint(place_number(frame.limb(limb).anchor, count), u32(limb.joint), count)
}

fn stacks_of(valley: Valley) -> gpu.Buffer<Stack> {
  gpu.Buffer.of(valley.town.rafts.map(raft => Stack {
    x: F32(raft.x) / meter,
    poles: F32(raft.poles),
  }))
}

pub fn People.draw_rafts(self, edit pass: RenderPass, layer: Layer, light: Light) {
  pass.draw_quads(
    @stacks,
    :premultiplied,
    stack => stack.quad(light),
    (pixel, stack) => {
      at = pixel.position_2d() - vec2(stack.x, light.surface(stack.x))
      layer.tint(raft_color(at, stack, light), light)
    },
  )
}

pub fn People.draw(
  self,
  edit pass: RenderPass,
  layer: Layer,
  legs: gpu.Buffer<u32>,
  between: F32,
  light: Light,
) {
  pass.draw_quads(
    @walkers,
    :premultiplied,
    walker => {
      // One who's in the other layer covers no pixels.
      along = walker.heading() * (if walker.is_in(layer, legs) { 1 } else { 0 })
      Quad {
        center: walker.place(between, light),
        across: along * 7,
        down: along.perpendicular() * 3.5,
      }
    },
    (pixel, walker) => {
      layer.tint(walker.color_at(pixel.position_2d() - walker.place(between, light), light), light)
    },
  )
}

inline fn Walker.is_in(self, layer: Layer, legs: gpu.Buffer<u32>) -> Bool {
  if @joint is some(joint) { layer.has(joint, legs) } else { layer.tone != :bright }
}

// Each keeps to their own lane, or they'd all be in one line. Divers spread out the most.
fn Walker.place(self, between: F32, light: Light) -> Vec2 {
  at = @from.mix(@to, between)
  depth = light.water - at.y
  spread = (depth * 0.5).clamp(0, 24) + min(light.water * 0.02, 4)
  at + vec2(
    (trait_of(@number, 12) - 0.5) * spread,
    -trait_of(@number, 11) * 7 * saturate(1.2 - depth.abs() / 14),
  )
}

fn Walker.heading(self) -> Vec2 {
  travel = if @is_afloat { vec2(@to.x - @from.x, 0) } else { @to - @from }
  (travel + vec2(0.001, 0)).normalize_or_zero()
}

fn Walker.color_at(self, offset: Vec2, light: Light) -> Rgba {
  heading = @heading()
  at = vec2(offset.dot(heading), heading.cross(offset) * (if heading.x < 0 { -1 } else { 1 }))
  depth = if @is_afloat { 0 } else { light.water - @to.y }
  var paint = loose_wood.opaque() * box(at - vec2(0, 0.6), 6, 0.08 * @load.sqrt(), light.blur)

  // A diver goes headfirst, and a climber stays upright.
  body = if depth > 0 {
    vec2(-at.y, at.x)
  } else {
    vec2(if heading.x < 0 { -offset.x } else { offset.x }, offset.y)
  }

  figure = if @is_afloat {
    boats.canoe(at, @number, light)
  } else {
    person.color_at(body, @number, person.climbing(@number, light), light.blur)
  }

  paint = if @is_afloat { paint + figure * (1 - paint.a) } else { figure + paint * (1 - figure.a) }
  paint = (paint.rgb() * light.ambient).mix(light.murk(depth) * paint.a, saturate(depth) * 0.35)
    .with_alpha(paint.a)
  if @number % 3 == 0 {
    lamp = lamplight.mix(rgb(0.9, 2.6, 2.4), saturate(depth))
    coat(edit paint, lamp, disc(at - vec2(1.6, 0.3), 0.25, light.blur) * light.night)
  }

  paint
}

fn Stack.height(self) -> F32 { @poles / 180 }

// There's room for the pennant or the stack, whichever is taller, on the crest of a wave.
fn Stack.quad(self, light: Light) -> Quad {
  radius = max(@height() / 2 + 4, 11)
  Quad.square(vec2(@x, light.water - 5 + radius), radius)
}

fn raft_color(at: Vec2, stack: Stack, light: Light) -> Rgba {
  (height, layer) = (stack.height(), floor(at.y / 0.7))
  jog = noise(vec2(stack.x, layer * 3))
  seam = band(fract(at.y / 0.7 + 0.5) - 0.5, 0.12, light.blur / 0.7)
  pile = box(at - vec2(jog * 4 - 2, 0.7 + height / 2), 6, height / 2, light.blur)
  var paint = (loose_wood * ((0.4 + jog * 0.7) * (1 - seam * 0.8))).opaque() * pile
  coat(edit paint, rope * 0.3, band(at.x.abs() - 3.4, 0.2, light.blur) * pile)
  coat(
    edit paint,
    rgb(0.09, 0.045, 0.02),
    box(at, 9, 0.7, light.blur) + box(at - vec2(-8, 6.7), 0.14, 6, light.blur),
  )

  flutter = sin(at.x * 1.6 - light.time * 6 + stack.x) * 0.25
  pennant = box(at - vec2(-6, 11.6 + flutter), 2, max(-4 - at.x, 0) * 0.2, light.blur)
  coat(edit paint, rgb(0.95, 0.92, 0.85), pennant)
  paint = (paint.rgb() * light.ambient).with_alpha(paint.a)
  coat(edit paint, lamplight, disc(at - vec2(-8, 4), 0.5, light.blur) * light.night)
  paint
}
