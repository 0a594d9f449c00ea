// Draws the valley, from far to near.
import browser
import graphics { Frame }
import shading { transparent }
import ../world { World }
import ./buildings { Buildings }
import ./land
import ./lens
import ./river

// All that's kept on the GPU. It can be made again from the world at any time.
pub type Scene { buildings: Buildings, steps: Int }

pub fn Scene.new(world: World) -> Scene {
  Scene { buildings: Buildings(world.valley), steps: world.steps }
}

pub fn Scene.catch_up(edit self, world: World) {
  if replace(edit @steps, world.steps) == world.steps { return }
  @buildings.update(world.valley)
}

pub fn Scene.draw(self, canvas: HTMLCanvasElement, world: World) {
  var frame = Frame.new(canvas)
  (light, between) = (world.light(frame.height), F32(world.between))
  behind = frame.render_to_texture(frame.width, frame.height, transparent, (edit pass) => {
    pass.camera = light.view
    pass.fill(pixel => land.backdrop(pixel.position_2d(), light))
    @buildings.draw(edit pass, between, light)
  })

  picture = frame.render_to_texture(frame.width, frame.height, transparent, (edit pass) => {
    pass.camera = light.view
    pass.fill(pixel => river.color_at(pixel.position_2d(), behind, light))
  })

  lens.show(frame, picture)
}
