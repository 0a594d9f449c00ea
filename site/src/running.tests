// How the tests run a town without the page. Times are the visitor's. A frame is one step long,
// unless a test asks for more `frames_a_second`.
import ./life/seasons { Season }
import ./life/valley { steps_per_second, ticks_per_step }
import ./rules/point { meter }
import ./world { World }

// Loach House, which visitors know as no. 5,256.
pub const loach = 5255

pub type Meters = Int where 0 <= it <= 260

pub const one_step = 1s / steps_per_second

// With this many frames a second, each is one tick long.
pub const tick_by_tick = steps_per_second * ticks_per_step

pub fn look_away(_world: World) {}

// `watch` sees the world after each frame.
pub fn run_for(
  edit world: World,
  time: Duration,
  frames_a_second: Int = steps_per_second,
  speed: F64 = 1.0,
  watch: fn(World) = look_away,
) {
  for _ in 0..(time.ms() * frames_a_second + 500) / 1000 {
    world.advance(1.0 / F64(frames_a_second), speed: speed)
    watch(world)
  }
}

// Returns how long it took, and fails the test if that isn't `within` the time.
pub fn run_until(
  edit world: World,
  condition: fn(World) -> Bool,
  within: Duration = 10m,
  frames_a_second: Int = steps_per_second,
  watch: fn(World) = look_away,
) -> ignorable Duration {
  var frames = 0
  while not condition(world) {
    if 1s * frames / frames_a_second >= within {
      panic("it never happened, by year {world.seasons.year}'s {world.seasons.season.name}")
    }

    run_for(edit world, 1s / frames_a_second, frames_a_second: frames_a_second, watch: watch)
    frames += 1
  }

  1s * frames / frames_a_second
}

pub fn run_to_season(edit world: World, season: Season) -> ignorable Duration {
  run_until(edit world, now => now.seasons.season == season)
}

pub fn finish_year(edit world: World, watch: fn(World) = look_away) -> ignorable Duration {
  year = world.seasons.year
  run_until(edit world, now => now.seasons.year > year, watch: watch)
}

// It stops on the very tick that the town's clock gets there.
pub fn run_to_step(edit world: World, step: Int, watch: fn(World) = look_away) {
  run_until(
    edit world,
    now => now.valley.town.steps >= step,
    frames_a_second: tick_by_tick,
    watch: watch,
  )
}

// Puts the slider at a level, from whichever side the river is set on.
pub fn hold_at(edit world: World, meters: Int) {
  way = (meters * meter - world.river_setting()).clamp(-1, 1)
  world.grant(:slide_river(meters - way, meters))
}

pub fn hold_for(edit world: World, meters: Int, time: Duration) {
  hold_at(edit world, meters)
  run_for(edit world, time)
}

// Holds the river at a level until the water is there.
pub fn bring_to(edit world: World, meters: Int) {
  hold_at(edit world, meters)
  run_until(edit world, now => now.valley.water() == meters * meter)
}

// Holds the river at 0 m until the town has settled.
pub fn let_down(
  edit world: World,
  within: Duration = 10m,
  frames_a_second: Int = steps_per_second,
  watch: fn(World) = look_away,
) {
  hold_at(edit world, 0)
  run_until(
    edit world,
    now => now.valley.is_settled(),
    within: within,
    frames_a_second: frames_a_second,
    watch: watch,
  )
}

// Lets the view glide while the town is paused.
pub fn pause_for(edit world: World, time: Duration) {
  run_for(edit world, time, frames_a_second: 10, speed: 0.0)
}

// How many steps a copy of the town takes in ten seconds.
pub fn steps_taken(start: World, frames_a_second: Int, speed: F64) -> Int {
  var world = copy start
  run_for(edit world, 10s, frames_a_second: frames_a_second, speed: speed)
  world.valley.town.steps - start.valley.town.steps
}
