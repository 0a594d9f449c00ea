// The view and the pace while a house is followed.
import shading { Vec2, vec2 }
import ./area { Area }
import ./life/census { Census }
import ./life/valley { Valley }
import ./picture/paint { in_meters }
import ./running {
  hold_at, hold_for, loach, one_step, pause_for, run_to_season, run_until, steps_taken,
}
import ./screens { Screen, desktop, phone }
import ./world { World }

fn Screen.areas(self) -> List<Area> {
  @panels.map(((left, top, right, bottom)) => Area {
    low: vec2(left, top) / @size,
    high: vec2(right, bottom) / @size,
  })
}

fn Screen.open(self, houses: Size = 10_000) -> World {
  var world = World(Valley(1, houses: houses))
  world.camera.aspect = @size.x / @size.y
  world.camera.keep_clear_of(@areas())
  world
}

// Whether a place in the valley is in the window, and under no panel.
fn Screen.shows(self, at: Vec2, world: World) -> Bool {
  view = world.camera.view()
  place = (at - view.top_left) / view.size
  0 < place.x < 1 and 0 < place.y < 1 and @areas().all(panel => panel.nearest(place) != place)
}

// The corners of a box that any house fits in.
fn corners_of(floor: Vec2) -> List<Vec2> {
  [vec2(-3, 0), vec2(3, 0), vec2(-3, 8), vec2(3, 8)].map(corner => floor + corner)
}

fn Screen.shows_house(self, house: Int, world: World) -> Bool {
  floor = in_meters(world.valley.joints[world.valley.plan.joint_of(house)])
  corners_of(floor).all(at => @shows(at, world))
}

fn Screen.shows_party(self, house: Int, world: World) -> Bool {
  (census, frame) = (Census(world.valley), world.valley.town.frame)
  foot = frame.base(frame.joints[census.households[house].leg].bearing.anchor)
  @shows(in_meters(foot), world) and census.party_of(house).all(member => {
    corners_of(in_meters(census.households[member].at)).all(at => @shows(at, world))
  })
}

// A full-grown tree can be too large for a phone's widest view.
fn Screen.shows_tree(self, house: Int, world: World) -> Bool {
  @shows_party(house, world) or (self == phone and world.camera.height > 1090)
}

fn largest_party(world: World) -> Int {
  world.diaries.entries_of(loach).first()?.largest_party else 0
}

test "Loach House stirs within 45 s, its party is kept in view, and its year is under ten minutes" {
  set_time_limit(10m)
  screen = each(desktop, phone)
  var world = screen.open()
  world.grant(:follow(loach))
  var time = run_until(edit world, now => largest_party(now) == 1, frames_a_second: 10)
  expect time < 45s

  time += run_until(edit world, now => largest_party(now) == 2, frames_a_second: 10)
  expect 55 <= world.valley.water() / 100 <= 65 and screen.shows_party(loach, world)

  time += run_until(edit world, now => {
    expect screen.shows_house(loach, now)
    now.seasons.season == :ebb
  }, frames_a_second: 10)

  expect Census(world.valley).party_of(loach).size == 2324
  expect screen.shows_tree(loach, world)

  time += run_until(edit world, now => {
    expect screen.shows_house(loach, now)
    now.seasons.year == 2
  }, frames_a_second: 10)

  expect time < 10m
  old_doorstep = in_meters(world.valley.town.frame.doorsteps[loach])
  expect world.old_doorstep(loach) == old_doorstep and screen.shows(old_doorstep, world)
}

test "a zoom is kept through the ebb, on the house, until another is chosen" {
  set_time_limit(10m)
  var world = desktop.open()
  world.grant(:follow(loach))
  run_to_season(edit world, :ebb)
  for _ in 0..2 { world.grant(:zoom(vec2(0.5, 0.5), 1.5)) }
  height = world.camera.height
  world.grant(:follow(loach))
  pause_for(edit world, 4s)
  run_until(edit world, now => {
    expect (now.camera.height - height).abs() < 0.01 and desktop.shows_house(loach, now)
    now.seasons.year == 2
  }, frames_a_second: 10)

  world.grant(:follow(loach - 1))
  pause_for(edit world, 4s)
  expect world.camera.height < height - 50
}

test "the trees at the town's ends are held clear of the panels, and the view never jumps back" {
  set_time_limit(10m)
  screen = each(desktop, phone)
  var world = screen.open()
  run_to_season(edit world, :ebb)
  for house in [0, 9999] {
    world.grant(:follow(house))
    pause_for(edit world, 4s)
    expect screen.shows_house(house, world)
    expect screen.shows_tree(house, world)

    center = world.camera.center
    world.grant(:pan(vec2(0, 0)))
    expect world.followed is none and (world.camera.center - center).length() < 0.01
    pause_for(edit world, 4s)
    view = world.camera.view()
    expect view.top_left.y + view.size.y > -95.1
    expect world.camera.center.x.abs() < max(900 - view.size.x / 2, 0) + 0.1
  }
}

test "any house's party is brought into view, at any moment of a flood and after any zoom" (
  house: u8,
  meters: u8,
  steps: [u8; 2],
  scale: u8,
  is_phone: Bool,
) {
  screen = if is_phone { phone } else { desktop }
  var world = screen.open(houses: 256)
  for k, level in [Int(meters), 0] { hold_for(edit world, level, one_step * steps[k]) }
  world.grant(:zoom(vec2(0.2, 0.7), (F32(scale) + 1) / 32))
  world.grant(:follow(house))
  pause_for(edit world, 4s)
  expect screen.shows_party(house, world)
}

test "a zoom in any corner stays on the followed house" {
  var world = desktop.open(houses: 256)
  world.grant(:follow(200))
  pause_for(edit world, 4s)
  world.grant(:zoom(vec2(F32(each(0, 1)), F32(each(0, 1))), 2))
  expect desktop.shows_house(200, world) and world.camera.height < 46
}

test "close up, time slows unless the followed house is at rest, and can be paused or hurried" {
  var world = desktop.open(houses: 100)
  hold_at(edit world, 0)
  world.grant(:follow(0))
  world.grant(:zoom(vec2(0.5, 0.5), 100))
  expect [0.0, 1.0, 3.0].map(speed => steps_taken(world, 60, speed)) == [0, 50, 150]

  hold_at(edit world, 20)
  run_until(edit world, now => not now.diaries.entries_of(0).is_empty())
  expect [0.0, 1.0, 3.0].map(speed => steps_taken(world, 60, speed)) == [0, 10, 30]
}
