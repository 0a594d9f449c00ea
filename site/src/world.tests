fn small_world() -> World { World(Valley(1, houses: 100)) }

test "an upward drag takes the river to the pointer, and a sideways one moves the view" {
  var world = small_world()
  world.grant(:drag(vec2(0.5, 0.5), vec2(0, -0.02)))
  world.grant(:drag(vec2(0.6, 0.5), vec2(0.1, 0)))
  expect (world.seasons.goal, world.camera.center.x) == (10_500, 0)

  world.grant(:let_go)
  world.grant(:drag(vec2(0.5, 0.2), vec2(0.25, 0)))
  expect (world.seasons.goal, world.camera.center.x) == (10_500, -160)
}

test "close up, a drag away from the surface leaves the river alone" {
  var world = small_world()
  world.grant(:zoom(vec2(0.5, 0.5), 4))
  world.grant(:drag(vec2(0.5, 0.5), vec2(0, 0.25)))
  expect (world.seasons.season, world.camera.center.y) == (:dry, 130)
}

test "the camera stays with a house through a flood, and on to its new doorstep" {
  var world = small_world()
  world.grant(:follow(42))
  for level in [80, 0] {
    world.grant(:hold_river(level))
    for _ in 0..2000 { world.advance(0.1, speed: 3.0) }
    at = in_meters(world.valley.joints[world.valley.plan.joint_of(42)])
    expect at.y > F32(level) and (world.camera.center - at).length() < 0.1
  }

  expect world.valley.is_settled
}

// How many steps the town takes in ten seconds.
fn steps_taken(frames_a_second: Int, speed: F64) -> Int {
  var world = small_world()
  for _ in 0..10 * frames_a_second { world.advance(1.0 / F64(frames_a_second), speed: speed) }
  world.valley.town.steps
}

test "the town takes five steps a second at any frame rate, and none while it's paused" {
  rate = each(12, 60, 144)
  expect [0.0, 1.0, 3.0].map(speed => steps_taken(rate, speed)) == [0, 50, 150]
}
