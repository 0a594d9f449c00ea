// A house or a limb. They're drawn together, so that each hides whatever is behind it.
import shading { Rgba, Vec2, Vec4, saturate, sin, vec2 }
import ../rules/limb { Anchor }
import ./house
import ./light { Light }
import ./paint { trait_of }
import ./timber { Bundle }

pub type Kind = house | leg | bough

// `base` and `tip` are indexes of places, and a house's base is its doorstep. `houses` is a house's
// own number, or how many a limb carries. A spare limb has no joint at its tip, and reaches
// `across` and `up` from its base.
pub data Piece {
  kind: Kind,
  base: u32,
  tip: u32,
  houses: u32,
  poles: u32 = 0,
  is_spare: Bool = false,
  across: F32 = 0,
  up: F32 = 0,
}

// What a pixel needs to know. `at` is in the piece's own meters, and `height` in the valley's.
// `depth` runs from 0 at the front of the bank to about 1 at the back. `lift` is only for a house,
// and `bundle` only for a limb.
pub data Spot { at: Vec2, height: F32, depth: F32, lift: F32 = 0, bundle: Bundle = Bundle {} }

// One of the piece's four corners, given the places of its base and its joint.
pub fn Piece.corner(self, number: Size, base: Vec2, joint: Vec2, light: Light) -> (Vec4, Spot) {
  corner = vec2(F32(number % 2) * 2 - 1, F32(number / 2))
  if @kind == :house { return house_corner(corner, base, joint, light) }
  @limb_corner(corner, base, if @is_spare { base + vec2(@across, @up) } else { joint }, light)
}

// The places are the joints, and then the doorsteps.
pub fn place_number(anchor: Anchor, joint_count: Size) -> u32 {
  match anchor {
    :bed(doorstep) => u32(joint_count + doorstep)
    :joint(below) => u32(below)
  }
}

// The joint whose party picks out whatever goes from one place to another. A bough goes with the
// joint that it's tied to, even another party's, so it's never shown without what it stands on.
pub fn party_joint(base: u32, tip: u32, joint_count: Size) -> u32 {
  if base < joint_count { base } else { tip }
}

pub fn Piece.color_at(self, spot: Spot, light: Light) -> Rgba {
  if @kind == :house { house_color(spot, @houses, light) } else { limb_color(spot, light) }
}

// Whether a house hides this place in the valley. Its shadow doesn't count.
pub fn Piece.covers(self, place: Vec2, doorstep: Vec2, floor: Vec2, light: Light) -> Bool {
  (offset, tilt) = (place - floor, tilt_of(doorstep, floor, light))
  at = (offset - offset.perpendicular() * tilt) / (1 + tilt * tilt)
  at.length() < 9
    and house.color_at(at, @houses, (floor - doorstep).length(), Light { ..light, blur: 0.01 }).a
      > 0.9
}

// A house rocks a little once it's off the ground.
fn tilt_of(doorstep: Vec2, floor: Vec2, light: Light) -> F32 {
  sin(light.time * 1.3 + floor.x * 0.11 + floor.y * 0.07) * 0.06
    * saturate((floor - doorstep).length() / 12)
}

fn house_corner(corner: Vec2, doorstep: Vec2, floor: Vec2, light: Light) -> (Vec4, Spot) {
  at = vec2(corner.x * 5.8, corner.y * 10 - 1)
  lift = (floor - doorstep).length()
  place = floor + at + at.perpendicular() * tilt_of(doorstep, floor, light)
  (light.view.project(place), Spot { at, height: place.y, depth: doorstep.y / 160, lift })
}

// A leg is as thick as its poles make it. A bough's are spread out to suit its load.
fn Piece.width(self) -> F32 {
  strands = F32(@poles).sqrt()
  if @kind == :leg { return 0.125 * strands.pow(1.7) + 0.2 }
  min(0.4 * F32(@houses).pow(0.55), 3.6 * strands)
}

fn Piece.limb_corner(self, corner: Vec2, base: Vec2, tip: Vec2, light: Light) -> (Vec4, Spot) {
  (width, is_leg) = (@width(), @kind == :leg)
  bundle = Bundle {
    length: (tip - base).length(),
    half_width: width / 2,
    flare: if is_leg { saturate(width / 8) } else { 0.15 },
    bow: trait_of(@tip, 0) * 2 - 1,
  }

  margin = bundle.half_width + light.blur
  at = vec2(
    corner.x * (bundle.extent() + light.blur),
    corner.y * (bundle.length + 2 * margin) - margin,
  )
  along = (tip - base + vec2(0, 0.001)).normalize_or_zero()

  // A leaning leg still stands flat on the bed.
  across = if is_leg and along.y > 0.8 { vec2(1, 0) } else { along.perpendicular() * -1 }
  place = base + along * at.y + across * at.x
  depth = if is_leg {
    saturate(base.y / max(tip.y - 12, 1)) * saturate(1.2 - width / 14)
  } else {
    0
  }

  (light.view.project(place), Spot { at, height: place.y, depth, bundle })
}

// Houses from the back of the bank are a little hazier.
fn house_color(spot: Spot, number: u32, light: Light) -> Rgba {
  paint = house.color_at(spot.at, number, spot.lift, light)
  paint.mix(light.horizon.mix(light.zenith, 0.5).opaque() * paint.a, spot.depth * 0.035)
}

// Legs from the back of the bank stand in the shade of the rest. No lanterns burn underwater.
fn limb_color(spot: Spot, light: Light) -> Rgba {
  night = if spot.height > light.water { light.night } else { 0 }
  paint = spot.bundle.color_at(spot.at, Light { ..light, night })
  (paint.rgb() * (1 - spot.depth * 0.85)).with_alpha(paint.a)
}
