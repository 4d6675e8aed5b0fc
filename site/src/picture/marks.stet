// Lines and rings that point things out, and are as thick at any zoom.
import gpu
import graphics { RenderPass }
import shading { Quad, Rgb, Vec2, saturate }
import ./lens { Lens }

// The outline that's `radius` from a segment.
pub data Mark { from: Vec2, to: Vec2, radius: F32, color: Rgb }

pub fn ring(center: Vec2, radius: F32, color: Rgb) -> Mark {
  Mark { from: center, to: center, radius, color }
}

pub fn line(points: [Vec2], color: Rgb) -> List<Mark> {
  List.filled_by(max(points.size - 1, 0), k => Mark {
    from: points[k],
    to: points[k + 1],
    radius: 0,
    color,
  })
}

pub fn draw(edit pass: RenderPass, marks: [Mark], lens: Lens) {
  pass.draw_quads(
    gpu.Buffer.of(marks),
    :max,
    mark => Quad.square(
      mark.from.mix(mark.to, 0.5),
      (mark.to - mark.from).length() / 2 + mark.radius + 2 * lens.dot,
    ),
    (pixel, mark) => (
      mark.color * lens.line(mark.distance_to(pixel.position_2d()), 2 * lens.dot)
    ).opaque(),
  )
}

fn Mark.distance_to(self, place: Vec2) -> F32 {
  span = @to - @from
  share = saturate((place - @from).dot(span) / max(span.length_squared(), 1e-6))
  (place - @from - span * share).length() - @radius
}
