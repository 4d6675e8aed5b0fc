// The world's picture. Everything here can be made again from the world.
import browser
import gpu
import graphics { Frame }
import shading { Rgb, black }
import ../map/web { Link, Web }
import ../world { Upkeep, World }
import ./districts { district_color }
import ./ground
import ./guideways { Guideways }
import ./lanes_used { LanesUsed }
import ./lens { Lens }
import ./marks { Mark }
import ./motion { Instant }
import ./pods { Pods }
import ./stations { Station }

// The parts that change only with the web. `upkeep` has each link's, and `colors` each junction's.
type Scenery {
  links: List<Link>,
  upkeep: List<Upkeep>,
  colors: List<Rgb>,
  stations: gpu.Buffer<Station>,
  guideways: Guideways,
}

pub type Scene { scenery: Scenery, pods: Pods, lanes_used: LanesUsed }

pub fn Scene.of(world: World) -> Scene {
  Scene {
    scenery: Scenery.of(world.web, upkeep_of(world)),
    pods: Pods.of(world),
    lanes_used: LanesUsed.of(world),
  }
}

// Call this with the pods that come to a new link in each tick.
pub fn Scene.notice(edit self, world: World, ids: [Size]) {
  @pods.notice(ids)
  @lanes_used.notice(world, ids)
}

fn upkeep_of(world: World) -> List<Upkeep> {
  List.filled_by(world.web.links.size, link => world.upkeep(link))
}

fn Scenery.of(web: Web, upkeep: List<Upkeep>) -> Scenery {
  Scenery {
    links: web.links,
    upkeep,
    colors: web.junctions.map(junction => district_color(junction.at)),
    stations: stations.list(web),
    guideways: Guideways.of(web, upkeep),
  }
}

fn Scene.update(edit self, world: World, now: Instant, lens: Lens) {
  upkeep = upkeep_of(world)
  if upkeep != @scenery.upkeep or world.web.links != @scenery.links {
    @scenery = Scenery.of(world.web, upkeep)
  }

  @lanes_used.forget_erased(world)
  @pods.move(world, @scenery.colors, now, lens)
}

pub fn Scene.draw(
  edit self,
  canvas: HTMLCanvasElement,
  world: World,
  now: Instant,
  lens: Lens,
  overlay: [Mark],
) {
  @update(world, now, lens)
  var frame = Frame.new(canvas)
  city = ground.chart_city(edit frame, @scenery.stations)
  frame.render_to_screen(black, (edit pass) => {
    pass.camera = lens.camera
    ground.draw(edit pass, city, lens)
    @scenery.guideways.draw(edit pass, lens, @lanes_used, world.web)
    stations.draw(edit pass, @scenery.stations, lens)
    if world.demand.crowd is some(junction) {
      stations.draw_crowd(edit pass, world.web.junctions[junction].at, now.phase(64), lens)
    }

    @pods.draw(edit pass, lens)
    marks.draw(edit pass, overlay, lens)
  })
}
