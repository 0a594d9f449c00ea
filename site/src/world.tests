import ./life/seasons { Season }
import ./running {
  bring_to, finish_year, hold_at, hold_for, one_step, pause_for, run_for, run_to_season,
  run_to_step, run_until, steps_taken,
}
import ./shortage { Witness }

fn small_world() -> World { World(Valley(1, houses: 100)) }

test "an upward drag takes the river to the pointer, and a sideways one moves the view" {
  var world = small_world()
  world.grant(:drag(vec2(0.5, 0.5), vec2(0, -0.02)))
  world.grant(:drag(vec2(0.6, 0.5), vec2(0.1, 0)))
  expect (world.seasons.goal, world.camera.center.x) == (10_500, 0)

  world.grant(:let_go)
  world.grant(:drag(vec2(0.5, 0.2), vec2(0.25, 0)))
  expect (world.seasons.goal, world.camera.center.x) == (10_500, -160)
}

test "the slider sets the level that it's put at, unless the river has already passed that" {
  var world = small_world()
  bring_to(edit world, 10)
  world.grant(:toggle_seasons)
  (from, to, meters) =
    each((8, 9, 11), (8, 30, 30), (10, 11, 11), (10, 9, 9), (12, 11, 9), (8, 8, 10))
  world.grant(:slide_river(from, to))
  expect world.seasons.goal == meters * meter
}

test "close up, a drag away from the surface leaves the river alone" {
  var world = small_world()
  world.grant(:zoom(vec2(0.5, 0.5), 4))
  world.grant(:drag(vec2(0.5, 0.5), vec2(0, 0.25)))
  expect (world.seasons.season, world.camera.center.y) == (:dry, 130)
}

test "zoomed out, a drag takes hold of the river from anywhere" {
  var world = small_world()
  world.grant(:zoom(vec2(0.5, 0.5), 0.5))
  world.grant(:drag(vec2(0.5, 0.75), vec2(0, -0.02)))
  expect (world.seasons.season, world.seasons.goal) == (:by_hand, 10_500)
}

test "after any zooms, an upward drag sets the river unless it's close up and off the surface" (
  zooms_in: [Bool; 4],
  meters_above: u8,
) {
  var world = small_world()
  first_height = world.camera.height
  for is_in in zooms_in {
    world.grant(:zoom(vec2(0.5, 0.75), if is_in { 1.25 } else { 0.8 }))
  }

  view = world.camera.view()
  (start, by) =
    (vec2(0.5, (F32(meters_above) + 0.5 - view.top_left.y) / view.size.y), vec2(0, -0.02))
  world.grant(:drag(start + by, by))

  is_close_up = -view.size.y < first_height - 1
  is_at_surface = F32(meters_above) + 0.5 < -view.size.y / 20
  expect (world.seasons.season == :by_hand) == (is_at_surface or not is_close_up)
}

test "once zoomed, the camera stays with a house through a flood, and on to its new doorstep" {
  var world = small_world()
  world.grant(:follow(42))
  world.grant(:zoom(vec2(0.5, 0.5), 3))
  for level in [80, 0] {
    hold_at(edit world, level)
    run_for(edit world, 200s, frames_a_second: 10, speed: 3.0)
    at = in_meters(world.valley.joints[world.valley.plan.joint_of(42)])
    expect at.y > F32(level) and (world.camera.center - at).length() < 0.1
  }

  expect world.valley.is_settled()
}

test "a pinch that drifts moves the view only while no house is followed" {
  var world = small_world()
  world.grant(:drift(vec2(0.25, 0)))
  expect world.camera.center.x == -160

  world.grant(:follow(42))
  world.grant(:drift(vec2(0.25, 0)))
  expect world.camera.center.x == -160 and world.followed?.house == 42
}

test "seeing the town glides back from its far end to the middle, and then lets the view be moved" {
  var world = World(Valley(1))
  houses = world.valley.plan.street.houses
  farthest = houses.min_by(house => world.valley.town.frame.doorsteps[house].x)
  world.grant(:follow(farthest else panic("there are houses")))
  run_for(edit world, 5s, frames_a_second: 10)
  expect world.camera.center.x < -700

  world.grant(:pull_back)
  run_for(edit world, 100ms, frames_a_second: 10)
  expect world.camera.center.x < -500
  run_for(edit world, 4900ms, frames_a_second: 10)
  expect world.camera.center.x.abs() < 10

  world.grant(:pan(vec2(0.1, 0)))
  upstream = world.camera.center.x
  run_for(edit world, 5s, frames_a_second: 10)
  expect upstream < -60 and world.camera.center.x == upstream
}

type Look = sideways(i8) | up(i8) | zoom(across: u8, is_in: Bool) | visit(u8) | see_town | wait

fn look(edit world: World, how: Look) {
  match how {
    :sideways(by) => world.grant(:pan(vec2(F32(by) / 100, 0)))
    :up(by) => world.grant(:pan(vec2(0, F32(by) / 100)))
    :zoom(across, is_in) =>
      world.grant(:zoom(vec2(F32(across) / 255, 0.5), if is_in { 3 } else { 0.5 }))
    :visit(house) => world.grant(:follow(house))
    :see_town => world.grant(:pull_back)
    :wait => pause_for(edit world, 1s)
  }
}

test "after any looking around, seeing the town ends in the view of one who never looked away" (
  looks: List<Look>,
  is_upright: Bool,
  up: i8,
) {
  var world = small_world()
  world.camera.aspect = if is_upright { 0.5 } else { 2 }
  var untouched = copy world
  for how in looks + [:see_town, :up(up)] { look(edit world, how) }
  pause_for(edit world, 5s)
  pause_for(edit untouched, 5s)
  expect (world.camera.center - untouched.camera.center).length() < 10
  expect (world.camera.height - untouched.camera.height).abs() < 10
}

test "a look to the side is kept, even if the view was still gliding back" (
  tenths: u8,
  is_left: Bool,
) {
  var world = small_world()
  for how in [Look.visit(0), :wait, :see_town] { look(edit world, how) }
  run_for(edit world, 100ms * (tenths % 50), frames_a_second: 10)
  look(edit world, :sideways(if is_left { 10 } else { -10 }))
  chosen = world.camera.center.x
  run_for(edit world, 5s, frames_a_second: 10)

  // A view that's still widening is pushed in from the valley's end.
  edge = 900 - world.camera.view().size.x / 2
  expect (world.camera.center.x - max(chosen, -edge)).abs() < 1
}

test "the town takes five steps a second at any frame rate, and none while it's paused" {
  rate = each(12, 60, 144)
  expect [0.0, 1.0, 3.0].map(speed => steps_taken(small_world(), rate, speed)) == [0, 50, 150]
}

fn stacks(world: World) -> List<Int> { world.valley.town.rafts.map(raft => Int(raft.poles)) }

// Lets the seasons run for a year. Returns the river's crest in meters, the fewest legs that the
// town stood on, and how long it all took.
fn watch_a_year(edit world: World) -> (Int, Int, Duration) {
  start = world.time
  var crest = 0, fewest_legs = Int.max_value(), witness = Witness()
  var season = copy world.seasons.season
  time = finish_year(edit world, watch: now => {
    witness.look_at(now)
    if replace(edit season, now.seasons.season) == :dry and season == :rains {
      expect now.time - start < 40.1 and stacks(now) == List.filled(40, 1250)
    }

    legs = now.valley.town.frame.joints.count(joint => joint.bearing.anchor is :bed(_))
    (crest, fewest_legs) = (max(crest, now.valley.water() / meter), min(fewest_legs, legs))
  })

  (crest, fewest_legs, time)
}

test "left alone for twelve years, the page's town rides out each flood and is reshuffled by it" {
  set_time_limit(25m)
  var world = World(Valley(1))
  for expected_crest in [260, 180, 260, 100, 240, 260, 180, 260, 100, 240, 260, 180] {
    street_before = copy world.valley.plan.street.houses
    (crest, fewest_legs, time) = watch_a_year(edit world)
    expect crest == expected_crest and 4m < time < 8m
    expect if crest == 100 { 50 < fewest_legs < 500 } else { 4 <= fewest_legs <= 5 }

    (valley, street) = (world.valley, world.valley.plan.street.houses)
    var places = Map<Int, point.Point>()
    for id, at in valley.town.frame.positions() {
      if valley.plan.house_on(id) is some(house) { places[house] = at }
    }

    expect street.filter_map(house => places.get(house)) == valley.town.frame.doorsteps
    expect valley.spare_poles() + valley.town.porters.sum(porter => Int(porter.load)) == 50_000
    expect List.filled_by(10_000, k => street[k] != street_before[k]).count(moved => moved) > 5000
  }
}

test "the first year has 85 seconds of high water, and its ebb is over within 170" {
  set_time_limit(5m)
  var world = World(Valley(1))
  run_to_season(edit world, :high_water)
  expect run_to_season(edit world, :ebb) == 85s
  expect run_to_season(edit world, :dry) <= 170s
  expect world.seasons.year == 2
}

// Each pull holds the river at a level, or hands it back to the seasons, for a number of steps.
test "whatever was done to the river, the rains after a dry season find the rafts as they began" (
  seed: u8,
  pulls: [(u8?, u8); 3],
) {
  set_time_limit(5m)
  var world = World(Valley(seed, houses: 750))
  hold_for(edit world, 60, 20s)
  for (meters, steps) in pulls {
    if meters is some(level) { hold_at(edit world, level) } else { world.grant(:toggle_seasons) }
    run_for(edit world, one_step * steps)
  }

  hold_at(edit world, 0)
  world.grant(:toggle_seasons)
  run_to_season(edit world, :dry)
  expect run_to_season(edit world, :rains) <= 40s
  expect stacks(world) == [1250, 1250, 1250]
}

// Sets the river to 260 m in a copy of the town, and returns how long it takes to reach a level.
fn time_to_rise(start: World, meters: Int) -> Duration {
  var world = copy start, witness = Witness()
  hold_at(edit world, 260)
  run_until(
    edit world,
    now => now.valley.water() >= meters * meter,
    within: 200s,
    watch: now => witness.look_at(now),
  )
}

test "a visitor can raise the river at once, before the timber has been carried home" {
  set_time_limit(10m)
  var world = World(Valley(1))
  in_a_new_town = [1, 4, 20].map(meters => time_to_rise(world, meters))
  for season in [Season.ebb, :dry] { run_to_season(edit world, season) }
  expect [1, 4, 20].map(meters => time_to_rise(world, meters)) == in_a_new_town
  expect time_to_rise(world, 260) < 120s

  // When the carrying is at its busiest, the porters need up to two seconds to get back.
  run_for(edit world, 3s)
  expect not world.valley.is_timber_home()
  expect [1, 4].map(meters => time_to_rise(world, meters)) == in_a_new_town[..2]
  expect time_to_rise(world, 20) <= in_a_new_town[2] + 2s
}

test "whoever is watched, and however, the town takes the same steps and keeps the same diaries" (
  seed: u8,
  looks: [(Look, u8); 12],
) {
  set_time_limit(5m)
  var world = World(Valley(seed, houses: 50))
  var unwatched = copy world
  for (how, steps) in looks {
    look(edit world, how)
    step = world.valley.town.steps + steps
    run_to_step(edit world, step)
    run_to_step(edit unwatched, step)
    expect world.valley.town == unwatched.valley.town and world.seasons == unwatched.seasons
    expect world.valley.plan.groups == unwatched.valley.plan.groups
    expect world.diaries == unwatched.diaries
  }
}
