// While a party is picked out, the town is drawn in two layers: all the rest, faded, and then the
// party in front of it.
import gpu
import shading { Rgb, Rgba, gray, rgb }
import ../life/parties { Spotlight }
import ./light { Light }

pub type Tone = plain | faded | bright

pub data Layer { tone: Tone, spotlight: Spotlight = Spotlight { leg: 0, joining: 0 } }

// From the back to the front.
pub fn layers_for(picked: Spotlight?) -> List<Layer> {
  spotlight = picked else return [Layer { tone: :plain }]
  [Layer { tone: :faded, spotlight }, Layer { tone: :bright, spotlight }]
}

// Whether this layer has what goes with a joint. `legs` has the leg under each one.
pub inline fn Layer.has(self, joint: u32, legs: gpu.Buffer<u32>) -> Bool {
  @tone == :plain or @spotlight.is_on(legs.items()[joint]) == (@tone == :bright)
}

// What's picked out keeps its colors after dark.
pub fn Layer.lit_by(self, light: Light) -> Light {
  if @tone != :bright { return light }
  Light { ..light, ambient: light.ambient.max(rgb(0.9, 0.8, 0.68)) }
}

// What's faded is as solid as before, so a tap still finds the one that's seen.
pub fn Layer.tint(self, paint: Rgba, light: Light) -> Rgba {
  if @tone != :faded { return paint }

  // Lamps are dimmed, and the mist stays cool even at dusk, so that thin timber shows against it.
  dimmed = paint.rgb().min(light.ambient + 0.25)
  drained = dimmed.mix(gray(brightness(dimmed)), 0.55)
  mist = rgb(0.3, 0.37, 0.45) * light.ambient.mix(gray(brightness(light.ambient)), 0.7)
  drained.mix(mist * paint.a, 0.66).with_alpha(paint.a)
}

fn brightness(color: Rgb) -> F32 { color.r * 0.3 + color.g * 0.55 + color.b * 0.15 }
