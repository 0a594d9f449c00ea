import shading { Camera2d }

// Whether any of a raft lies along the top edge of its quad, at this time.
fn is_cut_off(stack: Stack, seconds: F64) -> Bool {
  light = Light(seconds, Camera2d { top_left: vec2(0, 0), size: vec2(1, -1) }, 0.01, 0, 0)
  quad = stack.quad(light)
  top = quad.center.y + quad.down.y.abs() - light.surface(stack.x)
  List.filled_by(23, k => vec2(F32(k) - 11, top)).any(at => raft_color(at, stack, light).a > 0)
}

test "the tallest stack of the first dozen years is drawn whole" {
  expect not is_cut_off(Stack { x: 0, poles: 3176 }, 0.0)
}

type Poles = Int where 0 <= it <= 50_000

test "so is any stack that the town's timber could make, on any wave" (poles: Poles, tenths: u8) {
  expect not is_cut_off(Stack { x: 0, poles: F32(poles) }, F64(tenths) / 10.0)
}

test "every pole that's going home is drawn on a canoe" {
  var valley = Valley(1, houses: 750)
  for _ in 0..200 { valley.step(60 * meter) }
  while not valley.is_settled { valley.step(0) }

  var people = People(valley), most_seen: F32 = 0
  for _ in 0..200 {
    valley.step(0)
    people.update(valley)
    seen = people.walkers.items().filter(walker => walker.is_afloat).sum(walker => walker.load)
    expect seen == F32(valley.town.timber - valley.spare_poles())
    most_seen = max(most_seen, seen)
  }

  expect most_seen > 100 and valley.is_timber_home()
}
