import shading { Vec2, vec2 }
import ./samples { merge_and_fork, sample_web }

test "a route follows the links to its destination" {
  routes = Routes.of(merge_and_fork())
  expect routes.path(0, 5) == [0, 4, 8]
  expect routes.path(7, 1) == [7, 5, 3]
  expect routes.course_along(0, 5)?.links_left == 3
}

test "there's no route between two islands" {
  web = sample_web([vec2(0, 0), vec2(90, 0), vec2(0, 90), vec2(90, 90)], [(0, 1), (2, 3)])
  expect Routes.of(web).path(0, 3).is_empty()
}

test "a closed guideway is used only while there's no other way" {
  var web = merge_and_fork()
  web.close(8)
  var routes = Routes.of(web)
  expect routes.path(4, 5) == [4, 8]

  web.connect(4, vec2(295, 30), 5)
  routes.notice_change(web)
  expect routes.path(4, 5) == [4, 8]
  routes.refresh(web, 6)
  expect routes.path(4, 5) == [4, 6, 10]
}

test "that's so however long the open way is" {
  set_time_limit(120s)

  // A line winds down the map and back to its start, and has a stub there.
  var places = List<Vec2>()
  for row in 0..40 {
    ends = [vec2(-2000, F32(row * 70 - 1400)), vec2(2000, F32(row * 70 - 1400))]
    places.extend(if row % 2 == 0 { ends } else { ends.reversed() })
  }

  places.extend([vec2(-2100, 1330), vec2(-2100, -1400), vec2(-2100, -1500)])
  var web = sample_web(places, List.filled_by(82, k => (k, k + 1)) + [(81, 0)])
  web.close(2 * 82)
  expect Routes.of(web).path(opposite(2 * 81), 0).size == 82
}
