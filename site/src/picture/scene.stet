// The world's picture. Everything here can be made again from the world.
import browser
import graphics { Frame, Texture }
import shading { Rgb, black }
import ../world { World }
import ./districts { district_color }
import ./ground
import ./guideways { Guideways }
import ./lens { Lens }
import ./motion { Instant }
import ./pods { Pods }

// `colors` has each junction's color.
pub type Scene { city: Texture, guideways: Guideways, colors: List<Rgb>, pub pods: Pods }

pub fn Scene.of(world: World) -> Scene {
  Scene {
    city: ground.chart_city(world.web),
    guideways: Guideways.of(world.web),
    colors: world.web.junctions.map(junction => district_color(junction.at)),
    pods: Pods.of(world),
  }
}

pub fn Scene.draw(edit self, canvas: HTMLCanvasElement, world: World, now: Instant, lens: Lens) {
  @pods.move(world, @colors, now, lens)
  Frame.new(canvas).render_to_screen(black, (edit pass) => {
    pass.camera = lens.camera
    ground.draw(edit pass, @city, lens)
    @guideways.draw(edit pass, lens)
    @pods.draw(edit pass, lens)
  })
}
