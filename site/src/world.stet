// The valley, its seasons and the camera, which all move on together.
import shading { exp, mix }
import ./camera { Camera }
import ./life/seasons { Seasons }
import ./life/valley { Valley, steps_per_second, ticks_per_step }
import ./rules/point { meter }

// `unspent` is the part of a tick that has passed since the last one.
pub type World {
  pub readonly valley: Valley,
  pub readonly seasons: Seasons = Seasons(),
  pub camera: Camera = Camera(),
  pub readonly time: F64 = 0.0,
  pub readonly rain: F32 = 0,
  unspent: F64 = 0.5,
  skyline: F32 = 180,
}

pub fn World.new(take valley: Valley) -> World { World { valley } }

pub fn World.advance(edit self, seconds: F64) {
  @time += seconds
  @unspent += seconds * steps_per_second * ticks_per_step
  while @unspent >= 1.0 {
    @run_tick()
    @unspent -= 1.0
  }

  is_raining = @seasons.goal > @valley.water() or @seasons.season == :rains
  @rain = mix(@rain, if is_raining { 1 } else { 0 }, 1 - exp(F32(-seconds) / 5))
  @camera.glide(F32(seconds), @skyline)
}

fn World.run_tick(edit self) {
  if @valley.tick == 0 {
    @seasons.step(@valley.water(), @valley.is_settled)
    @skyline = F32(@valley.joints.max_by(at => at.y)?.y else 0) / meter
  }

  @valley.run_tick(@seasons.goal)
}

// How much of the present step has passed, from 0 to 1.
pub fn World.progress(self) -> F32 { F32(F64(@valley.tick) + @unspent) / ticks_per_step }
