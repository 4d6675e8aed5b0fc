// The stations, where pods come out of the ground and go back into it.
import gpu
import graphics { RenderPass }
import shading { Quad, Rgb, Vec2, exp, fract, smoothstep, white }
import ../map/web { Web }
import ./districts { district_color }
import ./lens { Lens }

pub data Station { at: Vec2, color: Rgb }

// A junction has a station for as long as an open guideway leads there.
pub fn list(web: Web) -> gpu.Buffer<Station> {
  var stations = List<Station>()
  for id, junction in web.junctions {
    if web.is_served(id) {
      stations.push(Station { at: junction.at, color: district_color(junction.at) })
    }
  }

  gpu.Buffer.of(stations)
}

pub fn draw(edit pass: RenderPass, stations: gpu.Buffer<Station>, lens: Lens) {
  pass.draw_quads(
    stations,
    :add,
    station => Quad.square(station.at, 30),
    (pixel, station) => {
      distance = (pixel.position_2d() - station.at).length()
      station.color.with_alpha(lens.line(distance - 2.6, 0.5) * 0.45 + exp(-distance / 4.5) * 0.08)
    },
  )
}

// Rings close in on a crowd's station, as its pods do. `beat` goes from 0 to 1, over and over.
pub fn draw_crowd(edit pass: RenderPass, place: Vec2, beat: F32, lens: Lens) {
  reach = 50 + 25 * lens.dot
  pass.draw_quads(
    gpu.Buffer.of([place]),
    :add,
    center => Quad.square(center, reach),
    (pixel, center) => {
      share = (pixel.position_2d() - center).length() / reach
      rings = lens.line((fract(share * 3 + beat) - 0.5) * reach / 3, 1.5 * lens.dot)
      white.with_alpha((rings * 0.3 + exp(-share * 9) * 0.6) * smoothstep(1, 0.2, share))
    },
  )
}
