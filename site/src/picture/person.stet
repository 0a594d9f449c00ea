// One of the townspeople, drawn in meters from the waist, upright and facing along the x axis.
import shading { Rgb, Rgba, Vec2, rgb, saturate, sin, transparent, vec2 }
import ./house { paint_of }
import ./light { Light }
import ./paint { box, coat, disc, line, trait_of }

const straw = rgb(0.95, 0.75, 0.3)
const trousers = rgb(0.05, 0.12, 0.42)
const outline = rgb(0.02, 0.012, 0.01)

const shoulder = vec2(0, 0.62)
const head = vec2(0.05, 1.08)

// Where their hands and feet are. The first of each is in front.
pub data Pose { hands: [Vec2; 2], feet: [Vec2; 2] }

// Hand over hand, which does for swimming too.
pub fn climbing(number: u32, light: Light) -> Pose {
  reach = sin(light.time * 16 + F32(number))
  Pose {
    hands: [vec2(0.8, 1.05 + reach * 0.4), vec2(-0.8, 1.05 - reach * 0.4)],
    feet: [vec2(0.45, -1.1 - reach * 0.2), vec2(-0.45, -1.1 + reach * 0.2)],
  }
}

pub fn paddling(stroke: F32) -> Pose {
  Pose {
    hands: [vec2(0.62 + stroke * 0.25, 0.35), vec2(0.5, 0.85)],
    feet: [vec2(1.1, 0), vec2(1.1, 0)],
  }
}

pub fn color_at(at: Vec2, number: u32, pose: Pose, blur: F32) -> Rgba {
  if at.length() > 2 + blur { return transparent }
  skin = rgb(0.9, 0.56, 0.36).mix(rgb(0.42, 0.2, 0.1), trait_of(number, 13))
  var paint = transparent
  for k in 0..2 {
    hip = vec2(0.12 - 0.24 * F32(k), -0.1)
    knee = hip.mix(pose.feet[k], 0.5) + vec2(pose.feet[k].x * 0.25, 0.08)
    add_part(edit paint, skin, at, knee, pose.feet[k], 0.1, blur)
    add_part(edit paint, trousers, at, hip, knee, 0.15, blur)
    add_part(edit paint, skin, at, shoulder, pose.hands[k], 0.09, blur)
  }

  coat(edit paint, outline, box(at - vec2(0, 0.36), 0.34, 0.46, blur) * edge_strength(blur))
  coat(edit paint, paint_of(number) + 0.15, box(at - vec2(0, 0.36), 0.28, 0.4, blur))
  add_part(edit paint, skin, at, head, head, 0.26, blur)
  coat(edit paint, outline, disc(at - head - vec2(0.12, 0), 0.045, blur))
  brim = at - head - vec2(0, 0.14)
  coat(edit paint, straw, box(brim - vec2(0, 0.18), saturate(0.36 - brim.y) * 1.6, 0.18, blur))
  paint
}

// Close up, a dark edge sets them off from the timber, which is much the color of skin. From afar
// it would only dull them.
fn edge_strength(blur: F32) -> F32 { saturate(1.5 - blur * 4) }

inline fn add_part(
  edit paint: Rgba,
  color: Rgb,
  at: Vec2,
  from: Vec2,
  to: Vec2,
  radius: F32,
  blur: F32,
) {
  coat(edit paint, outline, line(at, from, to, radius + 0.05, blur) * edge_strength(blur))
  coat(edit paint, color, line(at, from, to, radius, blur))
}

// How many separate parts of someone a level line crosses.
fn parts_across(height: F32, pose: Pose) -> Int {
  row = List.filled_by(200, k => color_at(vec2(F32(k) / 50 - 2, height), 7, pose, 0.01).a > 0.5)
  List.filled_by(199, k => row[k + 1] and not row[k]).count(begins => begins)
}

test "at any moment, a climber has a face, a body, two arms and two legs" (tenths: u8) {
  view = shading.Camera2d { top_left: vec2(0, 0), size: vec2(1, -1) }
  pose = climbing(7, Light(F64(tenths) / 10.0, view, 0.01, 0, 0))
  expect parts_across(-0.8, pose) == 2 and parts_across(0.2, pose) == 1

  // The face and both hands are bare, and the hands are held clear of the body.
  [face, one, other] = [head, pose.hands[0], pose.hands[1]].map(at => color_at(at, 7, pose, 0.01))
    else panic("there are three")
  expect face.a == 1 and face.r > 0.4 and face == one and face == other
  expect pose.hands[0].x > 0.6 and pose.hands[1].x < -0.6
}
