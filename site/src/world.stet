// The valley, its seasons and the camera, which all move on together.
import shading { exp, mix }
import ./camera { Camera }
import ./life/seasons { Seasons }
import ./life/valley { Valley, steps_per_second }
import ./picture/light { Light }
import ./rules/point { meter }

// The valley moves in steps, and pictures are drawn `between` of the way from the one before to the
// latest.
pub type World {
  pub readonly valley: Valley,
  pub readonly seasons: Seasons = Seasons(),
  pub camera: Camera = Camera(),
  pub readonly steps: Int = 0,
  pub readonly between: F64 = 0.0,
  time: F64 = 0.0,
  water_before: Int = 0,
  skyline: F32 = 180,
  rain: F32 = 0,
}

pub fn World.new(take valley: Valley) -> World { World { valley } }

pub fn World.advance(edit self, seconds: F64) {
  @time += seconds
  @between += seconds * steps_per_second
  if @between >= 1.0 { @water_before = @valley.water() }
  while @between >= 1.0 {
    @step()
    @between -= 1.0
  }

  is_raining = @seasons.goal > @valley.water() or @seasons.season == :rains
  @rain = mix(@rain, if is_raining { 1 } else { 0 }, 1 - exp(F32(-seconds) / 5))
  @camera.glide(F32(seconds), @skyline)
}

fn World.step(edit self) {
  @seasons.step(@valley.water(), @valley.is_settled)
  @valley.step(@seasons.goal)
  @steps += 1
  if @steps % 5 == 0 {
    @skyline = F32(@valley.joints.max_by(at => at.y)?.y else 0) / meter
  }
}

// The light for a picture that's this many pixels high.
pub fn World.light(self, pixels: Int) -> Light {
  water = mix(F32(@water_before), F32(@valley.water()), F32(@between)) / meter
  Light(@time, @camera.view(), @camera.height / F32(pixels), water, @rain)
}
