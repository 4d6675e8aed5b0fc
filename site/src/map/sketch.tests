import shading { direction, vec2 }
import ./routes { Routes }

fn open_guideways(web: Web) -> Int { web.links.count(link => link.is_open) / 2 }

fn crossroads() -> Web {
  var web = Web()
  draw(edit web, [vec2(-120, 0), vec2(120, 0)])
  draw(edit web, [vec2(20, -100), vec2(20, 100)])
  web
}

test "two strokes that cross are joined where they do" {
  web = crossroads()
  expect open_guideways(web) == 4
  expect web.junction_near(vec2(20, 0), 1) is not none

  from_west = web.link_near(vec2(-100, 0), 1) else panic("no guideway")
  south = web.junction_near(vec2(20, 100), 5) else panic("no junction")
  expect Routes.of(web).path(from_west, south).map(link => Int(web.links[link].cells)) == [140, 100]
}

test "a guideway follows a curved stroke, and a loop closes" {
  var web = Web()
  circle = List.filled_by(63, k => direction(F32(k) / 10) * 200)
  draw(edit web, circle)
  expect circle.all(place => web.link_near(place, tolerance) is not none)
  expect web.junctions.all(junction => junction.exits.size == 2)
}

test "a tap draws nothing, and nor does going over a guideway again" {
  var web = crossroads()
  draw(edit web, [vec2(500, 500), vec2(510, 500)])
  draw(edit web, [vec2(-120, 3), vec2(120, 2)])
  expect open_guideways(web) == 4 and web.junctions.size == 5
}

test "the eraser closes just the guideways that it passes over" {
  var web = crossroads()
  expect not erase(edit web, [vec2(-60, 30)], 10)
  expect erase(edit web, [vec2(-60, 30), vec2(-60, -30)], 10)
  expect open_guideways(web) == 3 and web.link_near(vec2(-60, 0), 10) is none
}

test "a junction that's been erased doesn't pull a later stroke toward it" {
  var web = crossroads()
  expect erase(edit web, [vec2(0, 0)], 500)
  draw(edit web, [vec2(50, 10), vec2(50, 200)])
  expect web.link_near(vec2(50, 10), 1) is not none
}

test "no scribble makes a guideway that's too short for its turns" (strokes: [[(i8, i8); 4]; 4]) {
  var web = Web()
  for stroke in strokes {
    draw(edit web, stroke.map(((x, y)) => vec2(F32(x), F32(y)) * 2))
  }

  for link in web.links {
    expect F32(link.cells) >= shortest_guideway
    expect (link.arc.point(link.arc.length) - web.junctions[link.to].at).length() < 0.1
  }
}
