import shading { vec2 }
import ./map/samples { merge_and_fork, random_stroke }
import ./map/sketch
import ./rules/leg { Leg }
import ./rules/traffic { usual_limit }

fn legs_after(web: Web, ticks: Int, crowd: Size? = none) -> List<Leg> {
  routes = Routes.of(web)
  var traffic = Traffic(), demand = Demand(1), legs = List<Leg>()
  demand.crowd = crowd
  for _ in 0..ticks {
    demand.release_pods(edit traffic, web, routes)
    for run in traffic.step(web, routes, 0, usual_limit) { legs.extend(run.legs) }
  }

  legs
}

test "a small web gets only the pods that it has room for" {
  legs = legs_after(merge_and_fork(), 2000)
  on_trunk = legs.count(leg => leg.pod.course.link == 4)
  expect 200 < F64(on_trunk) < (2100 + backlog_ticks) / ticks_per_pod
  expect legs.all(leg => leg.pod.id < 1000)
}

test "no trip starts if it would need a closed guideway" {
  var web = merge_and_fork()
  web.close(4)
  links = Set.of(legs_after(web, 500).map(leg => leg.pod.course.link))
  expect links.size == 8 and not links.has(4) and not links.has(5)
}

test "a blank web gets no pods" { expect legs_after(Web(), 100).is_empty() }

// A short line along the top of the map, clear of any random stroke.
data Elsewhere { is_erased: Bool, has_crowd: Bool }

test "a web gets as many pods as on a blank map, whatever else stands or stood elsewhere" (
  seed: u32,
  others: [Elsewhere; 8],
) {
  set_time_limit(120s)
  var alone = Web(), rng = random.new(seed)
  while alone.links.is_empty() {
    expect sketch.draw(edit alone, random_stroke(edit rng)) != :map_full
  }

  var web = copy alone, crowd: Size? = none
  for k, other in others {
    start = vec2(F32(k) * 300 - 1200, -1500)
    if other.has_crowd { crowd = web.junctions.size }
    expect sketch.draw(edit web, [start, start + vec2(100, 0)]) == :whole
    if other.is_erased { expect sketch.erase(edit web, [start], 5) }
  }

  legs = legs_after(web, 600, crowd).count(leg => leg.pod.course.link < alone.links.size)
  expect F64(legs) > 0.7 * F64(legs_after(alone, 600).size)
}
