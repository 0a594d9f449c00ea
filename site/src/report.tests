test "the report follows a village from its doorsteps into one tree" {
  var world = World(Valley(1, houses: 100))
  world.grant(:follow(12))
  expect Report.of(world).household == "Reed House, no. 13, is at its doorstep."

  world.grant(:hold_river(120))
  for _ in 0..2000 {
    world.advance(0.1, speed: 3.0)
    now = Report.of(world)
    expect now.standing + now.carried + now.spare == 500
  }

  report = Report.of(world)
  expect (report.water, report.legs, report.largest, report.carried) == (120, 1, 100, 0)
  expect report.household == "Reed House, no. 13, shares its legs with 99 others."
  expect report.story().starts_with("Pairs join into dozens")

  world.grant(:pull_back)
  expect Report.of(world).caption() is none
  world.grant(:nudge_river(20))
  expect (Report.of(world).caption() else "").starts_with("The river is rising to 140 m")

  world.grant(:hold_river(0))
  expect Report.of(world).story().starts_with("The houses climb down")
}
