// Draws the valley, from far to near.
import browser
import gpu
import graphics { Frame, RenderPass }
import shading { Vec2, mix, transparent }
import ../life/parties { Parties, Spotlight }
import ../life/valley { Valley }
import ../rules/point { meter }
import ../world { Followed, World }
import ./boats { Fleet }
import ./buildings { Buildings }
import ./land
import ./layer { Layer, layers_for }
import ./lens
import ./light { Light }
import ./markers
import ./people { People }
import ./river
import ./weather { behind_rain }
import ./wildlife { Wildlife }

// All that's kept on the GPU. It can be made again from the world at any time. `parties` and
// their `legs` are as of the step that's drawn, whenever a house is chosen.
pub type Scene {
  pub readonly buildings: Buildings,
  pub readonly legs: gpu.Buffer<u32>,
  parties: Parties,
  people: People,
  fleet: Fleet,
  wildlife: Wildlife,
  steps: Int,
  water: Int,
  water_before: Int,
}

pub fn Scene.new(valley: Valley) -> Scene {
  (water, parties) = (valley.waterline, Parties(valley))
  Scene {
    buildings: Buildings(valley),
    legs: legs_of(parties),
    parties,
    people: People(valley),
    fleet: Fleet(valley),
    wildlife: Wildlife(),
    steps: valley.town.steps,
    water,
    water_before: water,
  }
}

pub fn Scene.catch_up(edit self, world: World) {
  valley = world.valley
  if replace(edit @steps, valley.town.steps) == valley.town.steps { return }
  @water_before = replace(edit @water, valley.waterline)
  @buildings.update(valley)

  // A long frame can end in the middle of a step, with limbs changed since the world counted.
  @parties = if valley.is_building() { Parties(valley) } else { world.parties }
  @legs = legs_of(@parties)
  @people.update(valley)
  @fleet.update(valley)
}

fn legs_of(parties: Parties) -> gpu.Buffer<u32> { gpu.Buffer.of(parties.legs.map(leg => u32(leg))) }

fn Scene.spotlight(self, world: World) -> Spotlight? {
  @parties.spotlight_on(@buildings.joint_of(try world.followed?.house))
}

pub fn Scene.layers(self, world: World) -> List<Layer> { layers_for(@spotlight(world)) }

// The light, and the river's level, for a picture that's `height` pixels high.
pub fn Scene.light(self, world: World, height: Int) -> Light {
  water = mix(F32(@water_before), F32(@water), world.progress()) / meter
  Light(world.time, world.camera.view(), world.camera.height / F32(height), water, world.rain)
}

// Where a followed house is drawn for a second time, inside its ring.
pub fn Scene.ring_floor(self, followed: Followed, between: F32) -> Vec2 {
  @buildings.floor_of(followed.house, between)
}

// The house that's seen at a place in the window, or else one that was only just missed.
pub fn Scene.house_at(self, place: Vec2, world: World) -> Int? {
  (at, between) = (world.camera.point_under(place), world.progress())
  houses = @buildings.houses_over(at, between, @light(world, 1))
  if world.followed?.house is some(in_ring) and houses.has(in_ring) { return in_ring }
  if @spotlight(world) is some(spotlight) {
    picked =
      houses.last_where(house => spotlight.is_on(u32(@parties.legs[@buildings.joint_of(house)])))
    if picked is not none { return picked }
  }

  houses.last() else @buildings.house_within(max(world.camera.height * 0.03, 4), at, between)
}

// Things are drawn between where they were at the last two steps, so that they move smoothly.
pub fn Scene.draw(self, canvas: HTMLCanvasElement, world: World) {
  var frame = Frame.new(canvas)
  between = world.progress()
  (light, layers) = (@light(world, frame.height), @layers(world))
  front = layers[layers.size - 1]

  behind = frame.render_to_texture(frame.width, frame.height, transparent, (edit pass) => {
    pass.camera = light.view
    pass.fill(pixel => land.backdrop(pixel.position_2d(), light))
    @wildlife.draw_birds(edit pass, light)
    for layer in layers {
      @buildings.draw(edit pass, layer, @legs, between, layer.lit_by(light))
      if layer.tone == :faded { @draw_traffic(edit pass, layer, between, light) }
    }

    @wildlife.draw_fish(edit pass, light)
  })

  picture = frame.render_to_texture(frame.width, frame.height, transparent, (edit pass) => {
    pass.camera = light.view
    pass.fill(pixel => {
      at = pixel.position_2d()
      behind_rain(river.color_at(at, behind, light), at, light)
    })

    @draw_traffic(edit pass, front, between, front.lit_by(light))
    if world.followed is some(followed) {
      if world.old_doorstep(followed.house) is some(doorstep) {
        markers.draw_old_doorstep(edit pass, doorstep, light)
      }

      markers.draw_ring(
        edit pass,
        u32(followed.house),
        @ring_floor(followed, between),
        front.lit_by(light),
      )
    }

    if world.seasons.season == :by_hand {
      markers.draw_goal(edit pass, F32(world.seasons.goal) / meter, light)
    }
  })

  lens.show(frame, picture)
}

// Rafts and idle canoes are never picked out.
fn Scene.draw_traffic(self, edit pass: RenderPass, layer: Layer, between: F32, light: Light) {
  if layer.tone != :bright { @people.draw_rafts(edit pass, layer, light) }
  @people.draw(edit pass, layer, @legs, between, light)
  if layer.tone != :bright { @fleet.draw(edit pass, layer, between, light) }
}
