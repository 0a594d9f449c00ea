// Fish and birds. They have no state, since the time and the river's level say where each one is.
import gpu
import graphics { RenderPass }
import math { tau }
import shading { Quad, Rgba, Vec2, direction, mix, rgb, saturate, sin, smoothstep, vec2 }
import ../life/bank
import ./light { Light }
import ./paint { band, line, trait_of }

const shoals = 26
const flocks = 5

pub type Wildlife { fish: gpu.Buffer<u32>, birds: gpu.Buffer<u32> }

pub fn Wildlife.new() -> Wildlife {
  Wildlife {
    fish: gpu.Buffer.of(List.filled_by(2600, k => u32(k))),
    birds: gpu.Buffer.of(List.filled_by(110, k => u32(k))),
  }
}

// A shoal roams the channel at low water, and moves up among the doorsteps as they're flooded. Each
// fish follows the same path, a little behind and beside the others.
fn fish_place(fish: u32, time: F32, water: F32) -> Vec2 {
  (shoal, rank) = (F32(fish % shoals), trait_of(fish, 0))
  when = time * (0.8 + shoal * 0.015) - rank * 5 + shoal * 37
  x = (shoal / shoals - 0.48) * 1500 + sin(when * 0.11) * 110 + sin(when * 0.37) * 22
  highest = min(water - 24, bank.crest(x) + 28)
  lowest = min(water * 0.7 - 62, 8)
  y = mix(lowest, highest, 0.5 + 0.38 * sin(when * 0.13 + shoal) + 0.12 * sin(when * 0.43))
  plumpness = (rank * (1 - rank) * trait_of(fish, 1)).sqrt() * 22
  vec2(x, y) + direction(trait_of(fish, 2) * tau + time * 0.3) * plumpness
}

pub fn Wildlife.draw_fish(self, edit pass: RenderPass, light: Light) {
  pass.draw_quads(
    @fish,
    :premultiplied,
    fish => fish_quad(fish, light),
    (pixel, fish) => fish_color(pixel.uv, fish, light),
  )
}

// Most of the fish only come in with the flood.
fn fish_quad(fish: u32, light: Light) -> Quad {
  center = fish_place(fish, light.time, light.water)
  heading = (fish_place(fish, light.time + 0.3, light.water) - center).normalize_or_zero()
  size =
    (1.3 + trait_of(fish, 3) * 0.9) * saturate((0.35 + light.water / 170 - trait_of(fish, 4)) * 12)
  Quad { center, across: heading * size, down: heading.perpendicular() * (size * 0.45) }
}

fn fish_color(uv: Vec2, fish: u32, light: Light) -> Rgba {
  wag = sin(light.time * 11 + F32(fish) + uv.x * 4) * (1 - uv.x) * 0.12
  half_width = max(max(0.32 - (uv.x - 0.6).powi(2) * 2.2, (0.25 - uv.x) * 1.3), 0)
  scales = if fish % shoals % 3 == 0 { rgb(1.5, 0.5, 0.08) } else { rgb(0.62, 0.85, 0.9) }
  glint = 0.75
    + 0.7 * smoothstep(0.6, 1, sin(light.time * 1.5 - trait_of(fish, 0) * 6 + F32(fish % shoals)))
  (scales * (light.ambient + rgb(0.05, 0.2, 0.2) * light.night) * glint).opaque()
    * band(uv.y - 0.5 + wag, half_width, min(light.blur * 0.6, 0.4))
}

fn bird_place(bird: u32, light: Light) -> Vec2 {
  flock = F32(bird % flocks)
  when = light.time - trait_of(bird, 0) * 3.5 + flock * 53
  vec2(
    (flock - 2) * 260 + sin(when * 0.09) * 260,
    205 + light.water * 0.9 + sin(when * 0.21) * (25 + light.water * 0.3),
  ) + direction(trait_of(bird, 1) * tau + when * 0.4) * (trait_of(bird, 2) * 16)
}

pub fn Wildlife.draw_birds(self, edit pass: RenderPass, light: Light) {
  pass.draw_quads(
    @birds,
    :premultiplied,
    bird => Quad.square(bird_place(bird, light), 3.2),
    (pixel, bird) => {
      at = vec2((pixel.uv.x - 0.5).abs(), pixel.uv.y - 0.5) * 6.4
      flap = sin(light.time * 8 + F32(bird))
      elbow = vec2(0.9, 0.35 + flap * 0.35)
      wing = max(
        line(at, Vec2.zero(), elbow, 0.2, light.blur),
        line(at, elbow, vec2(2.1, flap * 0.9), 0.13, light.blur),
      )
      rgb(0.02, 0.03, 0.06).opaque() * saturate(wing * 1.8 * (1 - light.night))
    },
  )
}

test "no fish leaves the water" (fish: u16, tenths: u16, water: u8) {
  expect fish_place(fish, F32(tenths) / 10, F32(water)).y < F32(water) - 5
}
