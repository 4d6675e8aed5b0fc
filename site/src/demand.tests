import ./map/samples { merge_and_fork }
import ./rules/leg { Leg }

fn legs_after(web: Web, ticks: Int) -> List<Leg> {
  routes = Routes.of(web)
  var traffic = Traffic(), demand = Demand(1), legs = List<Leg>()
  for _ in 0..ticks {
    demand.release_pods(edit traffic, web, routes)
    for run in traffic.step(web, routes, 0) { legs.extend(run.legs) }
  }

  legs
}

test "a small web gets only the pods that it has room for" {
  legs = legs_after(merge_and_fork(), 2000)
  on_trunk = legs.count(leg => leg.pod.course.link == 4)
  expect 200 < F64(on_trunk) < (2100 + backlog_ticks) / ticks_per_pod
  expect legs.all(leg => leg.pod.id < 1000)
}

test "no trip starts if it would need a closed guideway" {
  var web = merge_and_fork()
  web.close(4)
  links = Set.of(legs_after(web, 500).map(leg => leg.pod.course.link))
  expect links.size == 8 and not links.has(4) and not links.has(5)
}

test "a blank web gets no pods" { expect legs_after(Web(), 100).is_empty() }
