import shading { vec2 }

fn is_near(a: Vec2, b: Vec2) -> Bool { (a - b).length() < 0.05 }

test "an arc passes through its three points, in either direction" {
  (start, via, end) = (vec2(10, 20), vec2(50, F32(each(0, 20, 35))), vec2(110, 20))
  arc = Arc.through(start, via, end)
  expect is_near(arc.point(0), start) and is_near(arc.point(arc.length), end)
  expect arc.distance_to(via) < 0.05
  expect is_near(arc.reversed().point(30), arc.point(arc.length - 30))
}

test "points that are a cell apart along a bend are a cell apart on the ground" {
  arc = Arc.through(vec2(0, 0), vec2(50, 20), vec2(100, 0))
  along = F32(each(0, 40, 100))
  expect ((arc.point(along + 1) - arc.point(along)).length() - 1).abs() < 0.01
}

test "to the right of an arc that heads east is down the screen" {
  arc = Arc.through(vec2(0, 0), vec2(50, 0), vec2(100, 0))
  expect is_near(arc.point(25, aside: 3), vec2(25, 3))
  expect arc.nearest(vec2(130, 40)) == 100 and arc.distance_to(vec2(130, 40)) == 50
}
