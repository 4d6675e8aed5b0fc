import random
import shading { direction, vec2 }
import ./map/layouts { Layout }
import ./map/samples { merge_and_fork }
import ./outings { Outings }
import ./rules/leg { Leg }
import ./rules/traffic { fleet_size }

// What someone who watches one pod, tick by tick, has seen of its trip.
data Sighting { destination: Size, link: Size, cell: Int = 0, stood: Int = 0 }

// Checks the rules from outside, by moving each pod a cell at a time.
type Watcher {
  world: World,
  patience: Size,
  seen: Map<Int, Sighting> = Map(),
  most_patience: Size = 0,
}

fn Watcher.watch(edit self, ticks: Int) {
  @most_patience = max(@most_patience, @patience)
  for _ in 0..ticks {
    @world.step(@patience)
    var taken = Set<(Int, Int, Int)>()
    for id, ride in @world.fleet.rides {
      leg = ride?.leg else continue
      sighting = follow(edit @seen, leg, @world) else continue
      expect sighting.destination == leg.pod.destination and sighting.stood <= @most_patience
      lane = if sighting.cell < leg.berth { leg.entry_lane } else { leg.lane }
      expect taken.add((sighting.link, lane, sighting.cell))
    }

    expect taken.size == @seen.size
  }
}

// Moves a pod on by a tick. It returns none once the pod has arrived.
fn follow(edit seen: Map<Int, Sighting>, leg: Leg, world: World) -> Sighting? {
  (pod, age) = (leg.pod, world.traffic.now - leg.pod.due)
  if not seen.has(pod.id) {
    if age > 0 { return none }
    seen[pod.id] = Sighting { destination: pod.destination, link: pod.course.link }
    return seen[pod.id]
  }

  edit sighting = seen[pod.id]
  if leg.berth < age <= leg.berth + leg.wait { sighting.stood += 1 } else { sighting.cell += 1 }
  link = world.web.links[sighting.link]
  if sighting.cell < link.cells { return sighting }
  if link.to == sighting.destination {
    seen.swap_remove(pod.id)
    return none
  }

  expect age == 0
    and world.web.links[pod.course.link].from == link.to
    and pod.waited == sighting.stood
  (sighting.link, sighting.cell) = (pod.course.link, 0)
  sighting
}

type Meddling = turn_dial(u8) | draw(i8, i8, i8, i8) | erase(i8, i8)

fn place(x: i8, y: i8) -> Vec2 { vec2(F32(x) * 2 + 100, F32(y)) }

test "whatever the viewer does, every pod keeps the rules and arrives" (steps: [Meddling; 5]) {
  set_time_limit(120s)
  var watcher = Watcher { world: World(merge_and_fork()), patience: 40 }
  for step in steps {
    watcher.watch(50)
    match step {
      :turn_dial(patience) => watcher.patience = patience
      :draw(a, b, c, d) => watcher.world.draw([place(a, b), place(c, d)])
      :erase(x, y) => watcher.world.erase([place(x, y)], 50)
    }
  }

  // With everything erased no trip can start, and those that have started still end.
  watcher.watch(50)
  watcher.world.erase([Vec2.zero()], 10_000)
  watcher.watch(3000)
  expect watcher.world.traffic.destinations.size > 0
  expect watcher.seen.is_empty() and watcher.world.fleet.totals.pods == 0
}

test "pods turn onto a stroke that's drawn across their guideway, and arrive" {
  set_time_limit(120s)
  (origin, far_end) = (vec2(-370, 210), vec2(370, 280))
  var watcher = Watcher { world: World(Layout.blank.build()), patience: 40 }
  watcher.world.draw([origin, vec2(-110, -150)])
  watcher.watch(100)
  watcher.world.draw([vec2(-250, -40), far_end])
  watcher.watch(400)

  web = copy watcher.world.web
  expect watcher.seen.any((_, it) => {
    web.links[it.link].from == web.junction_near(origin, 5)
      and it.destination == web.junction_near(far_end, 5)
  })

  watcher.world.erase([Vec2.zero()], 10_000)
  watcher.watch(3000)
  expect watcher.seen.is_empty()
}

test "an erased guideway lasts until its pods have left it" {
  var world = World(merge_and_fork())
  for _ in 0..200 { world.step(0) }
  world.erase([vec2(100, 0)], 5)
  expect world.upkeep(4) == :closing and world.upkeep(0) == :open
  for _ in 0..600 { world.step(0) }
  expect world.upkeep(4) == :gone
}

test "the whole fleet goes out, and no more" {
  set_time_limit(300s)
  var world = World(Layout.eddies.build())
  for _ in 0..1500 { world.step(60) }
  expect world.traffic.destinations.size == fleet_size and world.fleet.totals.pods > 47_000
}

test "a festival draws more than its share of trips, until it's ended" {
  var world = World(merge_and_fork())
  world.toggle_festival(vec2(310, -20))
  for _ in 0..100 { world.step(0) }
  trips = world.traffic.destinations
  expect trips.count(it => it == 4) > 2 * trips.count(it => it == 5)

  world.toggle_festival(vec2(300, 0))
  expect world.demand.festival is none
}

fn run_for(edit world: World, edit outings: Outings, ticks: Int, patience: Size) {
  for _ in 0..ticks {
    for id in world.step(patience) {
      outings.note_ride(world.fleet.rides[id] else panic("no ride"))
    }
  }
}

// Lets every pod arrive, and then expects many trains, none of them out of order.
fn expect_order(edit world: World, edit outings: Outings, patience: Size) {
  world.erase([Vec2.zero()], 10_000)
  outings.note_change(world.traffic.now)
  run_for(edit world, edit outings, 300, patience)
  while world.fleet.totals.pods > 0 { run_for(edit world, edit outings, 100, patience) }
  (trains, wrong) = outings.judge(world)
  expect trains > 100 and wrong == 0
}

test "pods for different exits of a big hub aren't mixed together" {
  spokes = each(8, 10, 16)
  var world = World(Layout.blank.build()), outings = Outings()
  for k in 0..spokes {
    world.draw([Vec2.zero(), direction(6.2832 * F32(k) / F32(spokes)) * 400])
  }

  expect world.web.junctions[0].exits.size == spokes
  run_for(edit world, edit outings, 2000, 4 * ticks_per_second)
  expect_order(edit world, edit outings, 4 * ticks_per_second)
}

test "pods that leave a long line many stations from now are in order too" {
  var world = World(Layout.blank.build()), outings = Outings()
  world.draw([vec2(-2100, 0), vec2(2100, 0)])
  expect world.web.junctions.size > 15
  run_for(edit world, edit outings, 5000, 30 * ticks_per_second)
  expect_order(edit world, edit outings, 30 * ticks_per_second)
}

test "trains are in order on a web that's drawn on and erased under them" {
  var world = World(Layout.blank.build())
  var outings = Outings()
  var rng = random.new(each(1, 2, 3))
  for _ in 0..20 {
    ends = List.filled_by(3, _ => vec2(F32(rng.below(700)), F32(rng.below(700))))
    world.draw(ends[..2])
    world.erase(ends[2..], 30)
    outings.note_change(world.traffic.now)
    run_for(edit world, edit outings, 200, 4 * ticks_per_second)
  }

  expect_order(edit world, edit outings, 4 * ticks_per_second)
}
