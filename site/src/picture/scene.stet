// Draws the valley, from far to near.
import browser
import graphics { Frame }
import shading { Vec2, mix, transparent }
import ../life/valley { Valley }
import ../rules/point { meter }
import ../world { Followed, World }
import ./boats { Fleet }
import ./buildings { Buildings }
import ./land
import ./lens
import ./light { Light }
import ./markers
import ./people { People }
import ./river
import ./weather { behind_rain }
import ./wildlife { Wildlife }

// All that's kept on the GPU. It can be made again from the world at any time.
pub type Scene {
  pub readonly buildings: Buildings,
  people: People,
  fleet: Fleet,
  wildlife: Wildlife,
  steps: Int,
  water: Int,
  water_before: Int,
}

pub fn Scene.new(valley: Valley) -> Scene {
  water = valley.water()
  Scene {
    buildings: Buildings(valley),
    people: People(valley),
    fleet: Fleet(valley),
    wildlife: Wildlife(),
    steps: valley.town.steps,
    water,
    water_before: water,
  }
}

pub fn Scene.catch_up(edit self, valley: Valley) {
  if replace(edit @steps, valley.town.steps) == valley.town.steps { return }
  @water_before = replace(edit @water, valley.water())
  @buildings.update(valley)
  @people.update(valley)
  @fleet.update(valley)
}

// The light, and the river's level, for a picture that's `height` pixels high.
pub fn Scene.light(self, world: World, height: Int) -> Light {
  water = mix(F32(@water_before), F32(@water), world.progress()) / meter
  Light(world.time, world.camera.view(), world.camera.height / F32(height), water, world.rain)
}

// Where a followed house is drawn for a second time, inside its ring.
pub fn Scene.ring_floor(self, followed: Followed, between: F32) -> Vec2 {
  @buildings.floor_of(followed.house, between)
}

// The house that's seen at a place in the window, or else one that was only just missed.
pub fn Scene.house_at(self, place: Vec2, world: World) -> Int? {
  (at, between) = (world.camera.point_under(place), world.progress())
  houses = @buildings.houses_over(at, between, @light(world, 1))
  if world.followed?.house is some(in_ring) and houses.has(in_ring) { return in_ring }
  houses.last() else @buildings.house_within(max(world.camera.height * 0.03, 4), at, between)
}

// Things are drawn between where they were at the last two steps, so that they move smoothly.
pub fn Scene.draw(self, canvas: HTMLCanvasElement, world: World) {
  var frame = Frame.new(canvas)
  between = world.progress()
  light = @light(world, frame.height)

  behind = frame.render_to_texture(frame.width, frame.height, transparent, (edit pass) => {
    pass.camera = light.view
    pass.fill(pixel => land.backdrop(pixel.position_2d(), light))
    @wildlife.draw_birds(edit pass, light)
    @buildings.draw(edit pass, between, light)
    @buildings.draw_kites(edit pass, between, light)
    @wildlife.draw_fish(edit pass, light)
  })

  picture = frame.render_to_texture(frame.width, frame.height, transparent, (edit pass) => {
    pass.camera = light.view
    pass.fill(pixel => {
      at = pixel.position_2d()
      behind_rain(river.color_at(at, behind, light), at, light)
    })

    @people.draw(edit pass, between, light)
    @fleet.draw(edit pass, between, light)
    if world.followed is some(followed) {
      markers.draw_ring(edit pass, u32(followed.house), @ring_floor(followed, between), light)
    }

    if world.seasons.season == :by_hand {
      markers.draw_goal(edit pass, F32(world.seasons.goal) / meter, light)
    }
  })

  lens.show(frame, picture)
}
