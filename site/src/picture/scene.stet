// The world's picture. Everything here can be made again from the world.
import browser
import gpu
import graphics { Frame }
import shading { Rgb, black }
import ../world { World }
import ./districts { district_color }
import ./ground
import ./guideways { Guideways }
import ./lens { Lens }
import ./motion { Instant }
import ./pods { Pods }
import ./stations { Station }

// `colors` has each junction's color.
pub type Scene {
  stations: gpu.Buffer<Station>,
  guideways: Guideways,
  colors: List<Rgb>,
  pub pods: Pods,
}

pub fn Scene.of(world: World) -> Scene {
  Scene {
    stations: stations.list(world.web),
    guideways: Guideways.of(world.web),
    colors: world.web.junctions.map(junction => district_color(junction.at)),
    pods: Pods.of(world),
  }
}

pub fn Scene.draw(edit self, canvas: HTMLCanvasElement, world: World, now: Instant, lens: Lens) {
  @pods.move(world, @colors, now, lens)
  var frame = Frame.new(canvas)
  city = ground.chart_city(edit frame, @stations)
  frame.render_to_screen(black, (edit pass) => {
    pass.camera = lens.camera
    ground.draw(edit pass, city, lens)
    @guideways.draw(edit pass, lens)
    stations.draw(edit pass, @stations, lens)
    @pods.draw(edit pass, lens)
  })
}
