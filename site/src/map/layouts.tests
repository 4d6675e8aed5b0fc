import ./inspection { unjoined_crossings }
import ./routes { Routes }

test "every junction of a ready-made web is on the map, and can be reached" {
  set_time_limit(120s)
  layout = each(Layout.all.filter(it => it != :blank))
  web = layout.build()
  routes = Routes.of(web)
  expect web.junctions.size > 150
  for id, junction in web.junctions {
    expect junction.at.x.abs() < half_size.x and junction.at.y.abs() < half_size.y
    expect not routes.path(0, id).is_empty()
  }
}

test "the guideways of a ready-made web cross only at junctions" {
  expect unjoined_crossings(each(Layout.all).build()) == []
}
