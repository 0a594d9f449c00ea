// The houses and their limbs, in order from the back of the bank to the front.
import gpu
import graphics { RenderPass }
import shading { Quad, Rgba, Vec2, Vec4, exp, saturate, sin, smoothstep, vec2 }
import ../life/plan { Plan }
import ../life/valley { Valley }
import ../rules/limb { Limb, poles_for }
import ./house
import ./kites
import ./light { Light }
import ./paint { in_meters, trait_of }
import ./timber { Bundle }

const roof = vec2(0, 4)

type Kind = house | bearing | spare

// `base` and `tip` are indexes of places. `houses` is a house's own number, or how many a limb
// carries. A spare limb has no joint at its tip, and reaches `across` and `up` from its base.
data Piece {
  kind: Kind,
  base: u32,
  tip: u32,
  houses: u32,
  poles: u32 = 0,
  across: F32 = 0,
  up: F32 = 0,
}

// What stays the same about a joint until the plan changes.
data Slot { joint: u32, load: u32, house: Piece? }

data Doorstep { at: Vec2, house: u32 }

// The places are the joints and then the doorsteps, as of the last step and the one before.
pub type Buildings {
  pieces: gpu.Buffer<Piece>,
  places: gpu.Buffer<Vec2>,
  places_before: gpu.Buffer<Vec2>,
  doorsteps: gpu.Buffer<Doorstep>,
  flyers: gpu.Buffer<Piece>,
  far_to_near: List<Slot>,
  edition: Int,
}

pub fn Buildings.new(valley: Valley) -> Buildings {
  plan = valley.plan
  far_to_near = slots_of(plan)
  houses = far_to_near.filter_map(slot => slot.house)
  doorsteps = List.filled_by(plan.street.houses.size, k => Doorstep {
    at: in_meters(valley.town.frame.doorsteps[k]),
    house: u32(plan.street.houses[k]),
  })

  Buildings {
    pieces: gpu.Buffer.of(pieces_of(valley, far_to_near)),
    places: places_of(valley),
    places_before: places_of(valley),
    doorsteps: gpu.Buffer.of(doorsteps),
    flyers: gpu.Buffer.of(houses.filter(piece => kites.is_flown_by(piece.houses))),
    far_to_near,
    edition: plan.edition,
  }
}

pub fn Buildings.update(edit self, valley: Valley) {
  if valley.plan.edition != @edition {
    self = Buildings(valley)
    return
  }

  @places_before = replace(edit @places, places_of(valley))
  @pieces = gpu.Buffer.of(pieces_of(valley, @far_to_near))
}

fn places_of(valley: Valley) -> gpu.Buffer<Vec2> {
  var places = valley.joints.map(in_meters)
  for at in valley.town.frame.doorsteps { places.push(in_meters(at)) }
  gpu.Buffer.of(places)
}

fn pieces_of(valley: Valley, far_to_near: [Slot]) -> List<Piece> {
  var pieces = List<Piece>()
  joints = valley.town.frame.joints
  for slot in far_to_near {
    joint = joints[slot.joint]
    if joint.spare.poles > 0 { pieces.push(spare_piece(joint.spare, slot, joints.size)) }
    if joint.bearing.poles > 0 { pieces.push(bearing_piece(joint.bearing, slot, joints.size)) }
    if slot.house is some(piece) { pieces.push(piece) }
  }

  pieces
}

fn bearing_piece(limb: Limb, slot: Slot, joint_count: Size) -> Piece {
  base = match limb.anchor {
    :bed(doorstep) => joint_count + doorstep
    :joint(below) => below
  }

  Piece {
    kind: :bearing,
    base: u32(base),
    tip: slot.joint,
    houses: slot.load,
    poles: u32(limb.poles),
  }
}

fn spare_piece(limb: Limb, slot: Slot, joint_count: Size) -> Piece {
  (span, poles) = (in_meters(limb.built_span()), u32(max(poles_for(limb.span), 1)))
  Piece {
    ..bearing_piece(limb, slot, joint_count),
    kind: :spare,
    poles,
    across: span.x,
    up: span.y,
  }
}

fn slots_of(plan: Plan) -> List<Slot> {
  ids = List.filled_by(plan.groups.size, id => u32(id))
  ids.sorted_by(id => -plan.groups[id].patch.center.y).map(joint => {
    patch = plan.groups[joint].patch
    base = u32(plan.groups.size + patch.first)
    piece = plan.house_on(joint)
      .map(number => Piece { kind: :house, base, tip: joint, houses: u32(number) })
    Slot { joint, load: u32(patch.size), house: piece }
  })
}

// ## Shaders

// What a pixel needs to know. `at` is in the piece's own meters, and `height` in the valley's.
// `depth` runs from 0 at the front of the bank to about 1 at the back. `lift` is only for a house,
// and `bundle` only for a limb.
data Spot { at: Vec2, height: F32, depth: F32, lift: F32 = 0, bundle: Bundle = Bundle {} }

pub fn Buildings.draw(self, edit pass: RenderPass, between: F32, light: Light) {
  pass.draw_quads(
    @doorsteps,
    :premultiplied,
    step => Quad.rectangle(step.at, vec2(2.6, 1) + light.blur * 2, 0),
    (pixel, step) => house.doorstep_at(pixel.position_2d() - step.at, step.house, light),
  )

  (pieces, places, before) = (@pieces, @places, @places_before)
  joint_count = u32(@far_to_near.size)
  pass.draw(
    :triangle_strip,
    4,
    pieces.size,
    :premultiplied,
    (number, k) => {
      piece = pieces.items()[k]
      base = place_of(piece.base, before, places, between)
      tip = place_of(piece.tip, before, places, between)
      corner = vec2(F32(number % 2) * 2 - 1, F32(number / 2))
      match piece.kind {
        :house => house_corner(corner, base, tip, light)
        :bearing => limb_corner(corner, base, tip, piece, piece.base >= joint_count, light)
        :spare => limb_corner(
          corner,
          base,
          base + vec2(piece.across, piece.up),
          piece,
          piece.base >= joint_count,
          light,
        )
      }
    },
    (_, spot, k) => {
      if pieces.items()[k].kind == :house {
        house_color(spot, pieces.items()[k].houses, light)
      } else {
        limb_color(spot, light)
      }
    },
  )
}

pub fn Buildings.draw_kites(self, edit pass: RenderPass, between: F32, light: Light) {
  (places, before) = (@places, @places_before)
  pass.draw_quads(
    @flyers,
    :premultiplied,
    flyer => kites.quad(place_of(flyer.tip, before, places, between) + roof, flyer.houses, light),
    (pixel, flyer) => {
      from_roof = pixel.position_2d() - place_of(flyer.tip, before, places, between) - roof
      kites.color_at(from_roof, flyer.houses, light)
    },
  )
}

inline fn place_of(
  index: u32,
  before: gpu.Buffer<Vec2>,
  now: gpu.Buffer<Vec2>,
  between: F32,
) -> Vec2 {
  before.items()[index].mix(now.items()[index], between)
}

// A house rocks a little once it's off the ground.
fn house_corner(corner: Vec2, doorstep: Vec2, floor: Vec2, light: Light) -> (Vec4, Spot) {
  at = vec2(corner.x * 5.8, corner.y * 10 - 1)
  lift = (floor - doorstep).length()
  tilt = sin(light.time * 1.3 + floor.x * 0.11 + floor.y * 0.07) * 0.06 * saturate(lift / 12)
  place = floor + at + at.perpendicular() * tilt
  (light.view.project(place), Spot { at, height: place.y, depth: doorstep.y / 160, lift })
}

fn limb_corner(
  corner: Vec2,
  base: Vec2,
  tip: Vec2,
  piece: Piece,
  is_leg: Bool,
  light: Light,
) -> (Vec4, Spot) {
  // A leg is as thick as its poles make it. A bough's are spread out to suit its load.
  strands = F32(piece.poles).sqrt()
  width = if is_leg {
    0.125 * strands.pow(1.7) + 0.2
  } else {
    min(0.4 * F32(piece.houses).pow(0.55), 3.6 * strands)
  }

  bundle = Bundle {
    length: (tip - base).length(),
    half_width: width / 2,
    flare: if is_leg { saturate(width / 8) } else { 0.15 },
    bow: trait_of(piece.tip, 0) * 2 - 1,
  }

  margin = bundle.half_width + light.blur
  at = vec2(
    corner.x * (bundle.extent() + light.blur),
    corner.y * (bundle.length + 2 * margin) - margin,
  )
  along = (tip - base + vec2(0, 0.001)).normalize_or_zero()

  // A leaning leg still stands flat on the bed.
  across = if is_leg and along.y > 0.8 { vec2(1, 0) } else { along.perpendicular() * -1 }
  place = base + along * at.y + across * at.x
  depth = if is_leg {
    saturate(base.y / max(tip.y - 12, 1)) * saturate(1.2 - width / 14)
  } else {
    0
  }

  (light.view.project(place), Spot { at, height: place.y, depth, bundle })
}

// Houses from the back of the bank are a little hazier.
fn house_color(spot: Spot, number: u32, light: Light) -> Rgba {
  paint = house.color_at(spot.at, number, spot.lift, light)
  paint.mix(light.horizon.mix(light.zenith, 0.5).opaque() * paint.a, spot.depth * 0.035)
}

// Legs from the back of the bank stand in the shade of the rest. No lanterns burn underwater.
fn limb_color(spot: Spot, light: Light) -> Rgba {
  night = if spot.height > light.water { light.night } else { 0 }
  paint = spot.bundle.color_at(spot.at, Light { ..light, night })
  (paint.rgb() * (1 - spot.depth * 0.85)).with_alpha(paint.a)
}
