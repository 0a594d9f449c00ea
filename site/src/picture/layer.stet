// While a party is picked out, the town is drawn in two layers: all the rest, faded, and then the
// party in front of it.
import gpu
import shading { Rgba, gray, rgb }
import ../life/parties { Spotlight }
import ./light { Light }

pub type Tone = plain | faded | bright

pub data Layer { tone: Tone, spotlight: Spotlight = Spotlight { leg: 0, joining: 0 } }

// From the back to the front.
pub fn layers_for(picked: Spotlight?) -> List<Layer> {
  spotlight = picked else return [Layer { tone: :plain }]
  [Layer { tone: :faded, spotlight }, Layer { tone: :bright, spotlight }]
}

// Whether this layer has what goes with a joint. `legs` has the leg under each one.
pub inline fn Layer.has(self, joint: u32, legs: gpu.Buffer<u32>) -> Bool {
  @tone == :plain or @spotlight.is_on(legs.items()[joint]) == (@tone == :bright)
}

// What's picked out keeps its colors after dark.
pub fn Layer.lit_by(self, light: Light) -> Light {
  if @tone != :bright { return light }
  Light { ..light, ambient: light.ambient.max(rgb(0.9, 0.8, 0.68)) }
}

// What's faded is as solid as before, so a tap still finds the one that's seen.
pub fn Layer.tint(self, paint: Rgba, light: Light) -> Rgba {
  if @tone != :faded { return paint }
  drained = paint.rgb().mix(gray(paint.r * 0.3 + paint.g * 0.55 + paint.b * 0.15), 0.5)
  mist = rgb(0.3, 0.37, 0.45) * light.ambient
  drained.mix(mist * paint.a, 0.66).with_alpha(paint.a)
}
