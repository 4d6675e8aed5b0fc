// The world's picture. Everything here is on the GPU, and can be made again from the world.
import browser
import graphics { Frame, Texture }
import shading { black }
import ../world { World }
import ./ground
import ./guideways { Guideways }
import ./lens { Lens }

pub type Scene { city: Texture, guideways: Guideways }

pub fn Scene.of(world: World) -> Scene {
  Scene { city: ground.chart_city(world.web), guideways: Guideways.of(world.web) }
}

pub fn Scene.draw(self, canvas: HTMLCanvasElement, lens: Lens) {
  Frame.new(canvas).render_to_screen(black, (edit pass) => {
    pass.camera = lens.camera
    ground.draw(edit pass, @city, lens)
    @guideways.draw(edit pass, lens)
  })
}
