// The houses and their limbs, in order from the back of the bank to the front.
import gpu
import graphics { RenderPass }
import shading { Quad, Rgba, Vec2, Vec4, vec2 }
import ../life/plan { Plan }
import ../life/valley { Valley }
import ../rules/limb { Limb, poles_for }
import ./house
import ./kites
import ./layer { Layer }
import ./light { Light }
import ./paint { in_meters }
import ./piece { Kind, Piece, Spot, party_joint, place_number }

const roof = vec2(0, 4)

// What stays the same about a joint until the plan changes.
data Slot { joint: u32, load: u32, house: Piece? }

data Doorstep { at: Vec2, house: u32 }

// The places are the joints and then the doorsteps, as of the last step and the one before. A pose
// is the CPU's copy of them.
pub type Buildings {
  pose: List<Vec2>,
  pose_before: List<Vec2>,
  pieces: gpu.Buffer<Piece>,
  places: gpu.Buffer<Vec2>,
  places_before: gpu.Buffer<Vec2>,
  doorsteps: gpu.Buffer<Doorstep>,
  flyers: gpu.Buffer<Piece>,
  far_to_near: List<Slot>,
  joints_by_house: List<u32>,
  draft: Int,
  edition: Int,
}

pub fn Buildings.new(valley: Valley) -> Buildings { Buildings.coming_from(pose_of(valley), valley) }

fn Buildings.coming_from(take pose_before: List<Vec2>, valley: Valley) -> Buildings {
  plan = valley.plan
  pose = pose_of(valley)
  far_to_near = slots_of(plan)
  houses = far_to_near.filter_map(slot => slot.house)
  var joints_by_house = List.filled(houses.size, u32(0))
  for piece in houses { joints_by_house[piece.houses] = piece.tip }

  doorsteps = List.filled_by(plan.street.houses.size, k => Doorstep {
    at: in_meters(valley.town.frame.doorsteps[k]),
    house: u32(plan.street.houses[k]),
  })

  Buildings {
    pieces: gpu.Buffer.of(pieces_of(valley, far_to_near, pose_before, pose)),
    places: gpu.Buffer.of(pose),
    places_before: gpu.Buffer.of(pose_before),
    pose,
    pose_before,
    doorsteps: gpu.Buffer.of(doorsteps),
    flyers: gpu.Buffer.of(houses.filter(piece => kites.is_flown_by(piece.houses))),
    far_to_near,
    joints_by_house,
    draft: plan.draft,
    edition: plan.edition,
  }
}

pub fn Buildings.update(edit self, valley: Valley) {
  if valley.plan.edition != @edition {
    // Houses trade doorsteps while they're on the move, but only get new joints when they're at
    // rest.
    has_same_joints = valley.plan.draft == @draft
    self = if has_same_joints { Buildings.coming_from(@pose, valley) } else { Buildings(valley) }
    return
  }

  @pose_before = replace(edit @pose, pose_of(valley))
  @places_before = replace(edit @places, gpu.Buffer.of(@pose))
  @pieces = gpu.Buffer.of(pieces_of(valley, @far_to_near, @pose_before, @pose))
}

pub fn Buildings.joint_of(self, number: Int) -> u32 { @joints_by_house[number] }

pub fn Buildings.floor_of(self, number: Int, between: F32) -> Vec2 {
  @place(@joint_of(number), between)
}

fn Buildings.place(self, index: u32, between: F32) -> Vec2 {
  @pose_before[index].mix(@pose[index], between)
}

// The houses that are drawn over a place, from the back to the front.
pub fn Buildings.houses_over(self, at: Vec2, between: F32, light: Light) -> List<Int> {
  @far_to_near
    .filter_map(slot => slot.house)
    .filter(
      piece => piece.covers(at, @place(piece.base, between), @place(piece.tip, between), light)
    )
    .map(piece => Int(piece.houses))
}

pub fn Buildings.house_within(self, radius: F32, at: Vec2, between: F32) -> Int? {
  var nearest: Int? = none, distance = radius
  for number in 0..@joints_by_house.size {
    gap = (@floor_of(number, between) + vec2(0, 2.5) - at).length()
    if gap < distance { (nearest, distance) = (number, gap) }
  }

  nearest
}

fn pose_of(valley: Valley) -> List<Vec2> {
  var places = valley.joints.map(in_meters)
  for at in valley.town.frame.doorsteps { places.push(in_meters(at)) }
  places
}

fn pieces_of(valley: Valley, far_to_near: [Slot], before: [Vec2], now: [Vec2]) -> List<Piece> {
  var pieces = List<Piece>()
  joints = valley.town.frame.joints
  for slot in far_to_near {
    joint = joints[slot.joint]
    if joint.spare.poles > 0 { pieces.push(spare_piece(joint.spare, slot, joints.size)) }

    // The picture runs a step behind, so it may still need a limb that has no poles by now.
    base = place_number(joint.bearing.anchor, joints.size)
    if joint.bearing.poles > 0
        or are_apart(before, base, slot.joint)
        or are_apart(now, base, slot.joint) {
      pieces.push(bearing_piece(joint.bearing, slot, joints.size))
    }

    if slot.house is some(piece) { pieces.push(piece) }
  }

  pieces
}

fn are_apart(pose: [Vec2], one: u32, other: u32) -> Bool {
  pose[one].x != pose[other].x or pose[one].y != pose[other].y
}

fn bearing_piece(limb: Limb, slot: Slot, joint_count: Size) -> Piece {
  kind = if limb.anchor is :bed(_) { Kind.leg } else { Kind.bough }
  base = place_number(limb.anchor, joint_count)
  Piece { kind, base, tip: slot.joint, houses: slot.load, poles: u32(max(limb.poles, 1)) }
}

fn spare_piece(limb: Limb, slot: Slot, joint_count: Size) -> Piece {
  (span, poles) = (in_meters(limb.built_span()), u32(max(poles_for(limb.span), 1)))
  Piece {
    ..bearing_piece(limb, slot, joint_count),
    is_spare: true,
    poles,
    across: span.x,
    up: span.y,
  }
}

fn slots_of(plan: Plan) -> List<Slot> {
  ids = List.filled_by(plan.groups.size, id => u32(id))
  ids.sorted_by(id => -plan.groups[id].patch.center.y).map(joint => {
    group = plan.groups[joint]
    base = place_number(:bed(group.doorstep()), plan.groups.size)
    piece = plan.house_on(joint)
      .map(number => Piece { kind: :house, base, tip: joint, houses: u32(number) })
    Slot { joint, load: u32(group.patch.size), house: piece }
  })
}

// ## Drawing

pub fn Buildings.draw(
  self,
  edit pass: RenderPass,
  layer: Layer,
  legs: gpu.Buffer<u32>,
  between: F32,
  light: Light,
) {
  if layer.tone == :bright {
    @draw_footings(edit pass, layer, legs, light)
  } else {
    pass.draw_quads(
      @doorsteps,
      :premultiplied,
      step => step.quad(light),
      (pixel, step) => layer.tint(step.color_at(pixel.position_2d(), light), light),
    )
  }

  (pieces, places, before) = (@pieces, @places, @places_before)
  pass.draw(
    :triangle_strip,
    4,
    pieces.size,
    :premultiplied,
    (number, k) => {
      if not is_in(layer, pieces.items()[k], legs) { return none }
      corner_of(pieces.items()[k], number, before, places, between, light)
    },
    (_, spot, k) => {
      // What's picked out is in front, so it isn't in the shade of the rest.
      depth = if layer.tone == :bright { 0 } else { spot.depth }
      layer.tint(pieces.items()[k].color_at(Spot { ..spot, depth }, light), light)
    },
  )
  pass.draw_quads(
    @flyers,
    :premultiplied,
    flyer => kites.quad(place_of(flyer.tip, before, places, between) + roof, flyer.houses, light),
    (pixel, flyer) => {
      if not is_in(layer, flyer, legs) { return none }
      from_roof = pixel.position_2d() - place_of(flyer.tip, before, places, between) - roof
      layer.tint(kites.color_at(from_roof, flyer.houses, light), light)
    },
  )
}

// The doorsteps that a layer's legs stand on. Other houses may hide the bank there, and the legs
// would then seem to end in the air.
fn Buildings.draw_footings(
  self,
  edit pass: RenderPass,
  layer: Layer,
  legs: gpu.Buffer<u32>,
  light: Light,
) {
  doorsteps = @doorsteps
  pass.draw_quads(
    @pieces,
    :premultiplied,
    piece => {
      if piece.kind != :leg or not is_in(layer, piece, legs) { return Quad.square(Vec2.zero(), 0) }
      doorsteps.items()[piece.base - legs.size].quad(light)
    },
    (pixel, piece) => doorsteps.items()[piece.base - legs.size]
      .color_at(pixel.position_2d(), light),
  )
}

fn Doorstep.quad(self, light: Light) -> Quad {
  Quad.rectangle(@at, vec2(2.6, 1) + light.blur * 2, 0)
}

fn Doorstep.color_at(self, at: Vec2, light: Light) -> Rgba {
  house.doorstep_at(at - @at, @house, light)
}

inline fn is_in(layer: Layer, piece: Piece, legs: gpu.Buffer<u32>) -> Bool {
  layer.has(party_joint(piece.base, piece.tip, legs.size), legs)
}

inline fn corner_of(
  piece: Piece,
  number: Size,
  before: gpu.Buffer<Vec2>,
  now: gpu.Buffer<Vec2>,
  between: F32,
  light: Light,
) -> (Vec4, Spot) {
  base = place_of(piece.base, before, now, between)
  piece.corner(number, base, place_of(piece.tip, before, now, between), light)
}

inline fn place_of(
  index: u32,
  before: gpu.Buffer<Vec2>,
  now: gpu.Buffer<Vec2>,
  between: F32,
) -> Vec2 {
  before.items()[index].mix(now.items()[index], between)
}
