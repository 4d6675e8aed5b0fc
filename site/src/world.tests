import random
import shading { direction, vec2 }
import ./edits { draw, erase }
import ./map/layouts { Layout }
import ./map/samples { merge_and_fork, random_place, random_stroke }
import ./rules/traffic { fleet_size }
import ./watcher { Watcher }
import ./worlds { usual_patience }

type Meddling =
  | turn_dial(u8)
  | set_limit(u8)
  | draw(i8, i8, i8, i8)
  | erase(i8, i8)
  | toggle_crowd(i8, i8)

fn place(x: i8, y: i8) -> Vec2 { vec2(F32(x) * 2 + 100, F32(y)) }

test "whatever the viewer does, every pod keeps the rules and arrives" (steps: [Meddling; 5]) {
  set_time_limit(120s)
  var watcher = Watcher(World(merge_and_fork()), 40)
  for step in steps {
    watcher.watch(50)
    match step {
      :turn_dial(patience) => watcher.patience = patience
      :set_limit(pods) => watcher.limit = 1 + pods % 16
      :draw(a, b, c, d) => watcher.draw([place(a, b), place(c, d)])
      :erase(x, y) => watcher.erase(place(x, y), 50)
      :toggle_crowd(x, y) => watcher.toggle_crowd(place(x, y))
    }
  }

  watcher.watch(50)
  watcher.finish(within: 3000)
  expect watcher.world.traffic.destinations.size > 0
}

test "pods turn onto a stroke that's drawn across their guideway, and arrive" {
  set_time_limit(120s)
  (origin, far_end) = (vec2(-370, 210), vec2(370, 280))
  var watcher = Watcher(World(Layout.blank.build()), 40)
  watcher.draw([origin, vec2(-110, -150)])
  watcher.watch(100)
  watcher.draw([vec2(-250, -40), far_end])
  watcher.watch(400)

  web = copy watcher.world.web
  expect watcher.seen.filter_map(it => it).any(it => {
    web.links[it.link].from == web.junction_near(origin, 5)
      and it.destination == web.junction_near(far_end, 5)
  })

  watcher.finish(within: 3000)
}

test "an erased guideway lasts until its pods have left it" {
  var world = World(merge_and_fork())
  for _ in 0..200 { world.step(0) }
  erase(edit world, [vec2(100, 0)], 5)
  expect world.upkeep(4) == :closing and world.upkeep(0) == :open
  for _ in 0..600 { world.step(0) }
  expect world.upkeep(4) == :gone
}

test "the whole fleet goes out, and no more" {
  set_time_limit(300s)
  var world = World(Layout.eddies.build())
  for _ in 0..1500 { world.step(60) }
  expect world.traffic.destinations.size == fleet_size and world.fleet.totals.pods > 47_000
}

test "a crowd draws more than its share of trips, until it's ended" {
  var world = World(merge_and_fork())
  world.toggle_crowd(vec2(310, -20))
  for _ in 0..100 { world.step(0) }
  trips = world.traffic.destinations
  expect trips.count(it => it == 4) > 2 * trips.count(it => it == 5)

  world.toggle_crowd(vec2(300, 0))
  expect world.demand.crowd is none
}

test "pods for different exits of a big hub aren't mixed together" {
  set_time_limit(120s)
  spokes = each(8, 10, 16)
  var watcher = Watcher(World(Layout.blank.build()), 4 * ticks_per_second)
  for k in 0..spokes {
    watcher.draw([Vec2.zero(), direction(6.2832 * F32(k) / F32(spokes)) * 400])
  }

  expect watcher.world.web.junctions[0].exits.size == spokes
  watcher.watch(2000)
  expect watcher.finish(within: 2000) > 100
}

test "pods that leave a long line many stations from now are in order too" {
  set_time_limit(120s)
  var watcher = Watcher(World(Layout.blank.build()), 30 * ticks_per_second)
  watcher.draw([vec2(-2100, 0), vec2(2100, 0)])
  expect watcher.world.web.junctions.size > 15
  watcher.watch(5000)
  expect watcher.finish(within: 6000) > 100
}

test "trains are in order on a web that's drawn on and erased under them" {
  set_time_limit(120s)
  var watcher = Watcher(World(Layout.blank.build()), 4 * ticks_per_second)
  var rng = random.new(each(1, 2, 3))
  for _ in 0..20 {
    ends = List.filled_by(3, _ => vec2(F32(rng.below(700)), F32(rng.below(700))))
    watcher.draw(ends[..2])
    watcher.erase(ends[2], 30)
    watcher.watch(200)
  }

  expect watcher.finish(within: 6000) > 100
}

// Draws a line, a zigzag or a curl, erases a little, and may turn the dial or move the crowd.
fn meddle(edit watcher: Watcher, edit rng: random.Rng) {
  watcher.draw(random_stroke(edit rng))
  watcher.erase(random_place(edit rng), 30)
  if rng.chance(0.5) { watcher.patience = rng.below(31) * rng.below(31) }
  if rng.chance(0.3) { watcher.toggle_crowd(random_place(edit rng)) }
}

// Calls a crowd, meddles this many times at uneven intervals, and lets every pod arrive. Returns
// how many trains coupled.
fn play(edit watcher: Watcher, edit rng: random.Rng, rounds: Int) -> Int {
  watcher.toggle_crowd(random_place(edit rng))
  expect watcher.world.demand.crowd is not none
  for _ in 0..rounds {
    watcher.watch(1 + rng.below(150))
    meddle(edit watcher, edit rng)
  }

  watcher.finish(within: 8000)
}

test "every pod keeps the rules on a web of scribbles, with a crowd" {
  set_time_limit(300s)
  var watcher = Watcher(World(Layout.blank.build()), 60), rng = random.new(each(0..20))
  for _ in 0..3 { watcher.draw(random_stroke(edit rng)) }
  expect play(edit watcher, edit rng, rounds: 8) > 100
}

test "every pod keeps the rules while the limit goes up and down, under the pencil" {
  set_time_limit(300s)
  var watcher = Watcher(World(Layout.blank.build()), 600), rng = random.new(each(0..5))
  for _ in 0..3 { watcher.draw(random_stroke(edit rng)) }
  watcher.watch(600)
  for _ in 0..12 {
    watcher.limit = [2, 4, 8, 16, 40, 160][rng.below(6)]
    watcher.watch(1 + rng.below(15) * rng.below(30))
    meddle(edit watcher, edit rng)
  }

  expect watcher.finish(within: 8000) > 100
}

test "every pod keeps the rules on each ready-made web, under the pencil and with a crowd" {
  set_time_limit(600s)
  layout = each(Layout.all.filter(it => it is not :blank | :eddies))
  var watcher = Watcher(World(layout.build()), 10 * ticks_per_second), rng = random.new(Int(layout))
  expect play(edit watcher, edit rng, rounds: 4) > 1000
}

test "the whole fleet keeps the rules on Eddies, under the pencil and with a crowd" {
  set_time_limit(600s)
  var watcher = Watcher(World(Layout.eddies.build()), usual_patience), rng = random.new(1)
  watcher.watch(1200)
  expect watcher.world.traffic.destinations.size == fleet_size
  expect play(edit watcher, edit rng, rounds: 4) > 10_000
}

test "a line that's drawn where Eddies was erased fills with pods" {
  set_time_limit(120s)
  var world = World(Layout.eddies.build())
  erase(edit world, [Vec2.zero()], 10_000)
  draw(edit world, [vec2(-300, 0), vec2(300, 0)])
  for _ in 0..1000 { world.step(60) }
  expect world.fleet.totals.pods > 400
}

test "a line that's drawn beyond Eddies gets pods within seconds, though the fleet is busy" {
  set_time_limit(300s)
  var world = World(Layout.eddies.build())
  for _ in 0..1500 { world.step(60) }
  expect world.traffic.destinations.size == fleet_size

  first_link = world.web.links.size
  draw(edit world, [vec2(1500, 1450), vec2(2100, 1450)])
  for _ in 0..10 * ticks_per_second { world.step(60) }
  expect world.fleet.rides.filter_map(it => it).count(it => it.leg.pod.course.link >= first_link)
    > 20
}

test "an edited web is too small just when it leaves part of the fleet unused" {
  set_time_limit(600s)
  var world = World(Layout.eddies.build())
  erase(edit world, [Vec2.zero()], each(F32(10), 300, 600, 1000, 3000))
  for _ in 0..2400 { world.step(600) }
  expect world.is_too_small() == (world.fleet.totals.pods < 49_000)
}

test "a long web is too small if its pods would all have to use one guideway" {
  set_time_limit(300s)
  var world = World(Layout.blank.build())
  for y in -1200..=1200 by 200 { draw(edit world, [vec2(-2150, F32(y)), vec2(2150, F32(y))]) }
  draw(edit world, [vec2(0, -1200), vec2(0, 1200)])
  for _ in 0..4000 { world.step(0) }
  expect world.fleet.totals.pods < 40_000 and world.is_too_small()
}

test "a ready-made web is never too small, even while it fills, and nor is one with a line added" {
  set_time_limit(600s)
  var world = World(each(Layout.all.filter(it => it is not :blank)).build())
  if each(false, true) { draw(edit world, [vec2(-300, 30), vec2(300, 0)]) }
  for _ in 0..2000 {
    expect not world.is_too_small()
    world.step(0)
  }
}

test "a blank map is too small" { expect World(Layout.blank.build()).is_too_small() }
