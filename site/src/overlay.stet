// The marks that show what the viewer is doing.
import shading { rgb }
import ./hand
import ./picture/marks { Mark }
import ./settings

pub const pencil_color = rgb(0.5, 0.8, 1)
const eraser_color = rgb(1, 0.2, 0.2)

pub fn of_hand() -> List<Mark> {
  tip = hand.stroke.last() else return []
  if settings.tool is :erase { return [marks.ring(tip, hand.eraser_reach, eraser_color)] }
  marks.line(hand.stroke, pencil_color)
}
