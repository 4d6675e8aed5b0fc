import shading { vec2 }
import ./samples { merge_and_fork, sample_web }

test "a route follows the links to its destination" {
  routes = Routes.of(merge_and_fork())
  expect routes.path(0, 5) == [0, 4, 8]
  expect routes.path(7, 1) == [7, 5, 3]
  expect routes.course_along(0, 5)?.links_left == 3
}

test "there's no route between two islands" {
  web = sample_web([vec2(0, 0), vec2(90, 0), vec2(0, 90), vec2(90, 90)], [(0, 1), (2, 3)])
  expect Routes.of(web).path(0, 3).is_empty()
}

test "a closed guideway is used only while there's no other way" {
  var web = merge_and_fork()
  web.close(8)
  var routes = Routes.of(web)
  expect routes.path(4, 5) == [4, 8]

  web.connect(4, vec2(295, 30), 5)
  routes.notice_change(web)
  expect routes.path(4, 5) == [4, 8]
  routes.refresh(web, 6)
  expect routes.path(4, 5) == [4, 6, 10]
}
