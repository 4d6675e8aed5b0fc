// How much a map holds, and how erasing makes room on it.
import random
import shading { Vec2, vec2 }
import ./edits { draw, erase }
import ./map/inspection { guideways_of, unjoined_crossings }
import ./map/layouts { Layout }
import ./map/samples { huge_grid, merge_and_fork, random_stroke, small_grid }
import ./map/sketch { Outcome }
import ./watcher { Watcher }
import ./world { World, ticks_per_second }
import ./worlds { let_pods_get_home, usual_patience }

fn open_guideways(world: World) -> Int { guideways_of(world.web).size }

test "a grid can be drawn and erased 100 times, and every pod arrives" {
  set_time_limit(600s)
  var watcher = Watcher(World(Layout.blank.build()), 2 * ticks_per_second)
  for _ in 0..100 {
    for line in small_grid() { watcher.draw(line) }
    expect open_guideways(watcher.world) == 70
    watcher.watch(40)
    watcher.erase(Vec2.zero(), 1000)
  }

  expect watcher.finish(within: 3000) > 1000
}

test "whatever was drawn and erased before, a drawing is built, and the world is no larger" (
  seed: u32,
) {
  set_time_limit(300s)
  var world = World(Layout.blank.build()), rng = random.new(seed), links = 0, junctions = 0
  for _ in 0..40 {
    var alone = World(Layout.blank.build())
    for _ in 0..1 + rng.below(4) {
      stroke = random_stroke(edit rng)
      draw(edit alone, stroke)
      outcome = draw(edit world, stroke)
      expect outcome == :piece_left_out
        or (outcome == :whole and stroke.all(it => world.web.link_near(it, 79) is not none))
    }

    // Where junctions are crowded, the way that's found may depend on how the links are numbered.
    expect unjoined_crossings(world.web) == []

    // The work of a tick or a frame goes by these lists. They may also hold the last drawing.
    links = max(links, alone.web.links.size)
    junctions = max(junctions, alone.web.junctions.size)
    expect world.web.links.size <= 2 * links and world.web.junctions.size <= 2 * junctions

    for _ in 0..rng.below(20) { world.step(0) }
    erase(edit world, [Vec2.zero()], 10_000)
    let_pods_get_home(edit world)
  }
}

test "the huge grid stops at the limit, and erasing a corner makes room while its pods leave" {
  set_time_limit(600s)
  var world = World(Layout.blank.build())
  var outcomes = List<Outcome>()
  for line in huge_grid() { outcomes.push(draw(edit world, line)) }
  expect outcomes.last() == :map_full and not outcomes.has(:piece_left_out)
  full = open_guideways(world)
  expect 1997 < full <= 2000

  for _ in 0..1400 { world.step(usual_patience) }
  erase(edit world, [vec2(-2150, -1550)], 720)
  erased = open_guideways(world)
  expect erased <= full - 100
  expect world.fleet.rides.any(
    it => it is some(ride) and world.upkeep(ride.leg.pod.course.link) == :closing
  )

  expect draw(edit world, [vec2(-2100, -1400), vec2(-1800, -1400)]) == :whole
  expect open_guideways(world) == erased + 2

  // A pod soon uses it, though the erasing has left over a thousand junctions to be rerouted.
  link = world.web.link_near(vec2(-2050, -1400), 5) else panic("no guideway")
  drawn_at = world.traffic.now
  for _ in 0..20 * ticks_per_second { world.step(usual_patience) }
  expect world.fleet.clear_from.get(link) is some(tick) and tick > drawn_at
}

test "with room for ten more guideways, a long scribble is built from its start" {
  set_time_limit(300s)
  var world = World(Layout.blank.build())
  for line in huge_grid() { draw(edit world, line) }

  var x: F32 = -2100
  while open_guideways(world) > 1990 {
    erase(edit world, [vec2(x, -1500)], 5)
    x += 105
  }

  // The grid stopped short of the right edge, where it has only its lines across.
  scribble =
    List.filled_by(151, k => vec2(F32(2000 - k * 8 - k % 2 * 250), F32(k % 2 * 150 - 1462)))
  expect [scribble[0], scribble[150]].all(end => world.web.link_near(end, 10) is none)
  expect draw(edit world, scribble) == :map_full
  expect 1997 < open_guideways(world) <= 2000
  expect world.web.link_near(scribble[0], 10) is not none
  expect world.web.link_near(scribble[150], 10) is none
}

// Returns the pods that are out once the grid has filled.
fn fill_grid(edit world: World) -> Int {
  for line in small_grid() { expect draw(edit world, line) == :whole }
  for _ in 0..2000 { world.step(usual_patience) }
  world.fleet.totals.pods
}

test "the 100th grid gets as many pods as the first, from lists that have stopped growing" {
  set_time_limit(600s)
  var world = World(Layout.blank.build())
  first = fill_grid(edit world)
  (links, junctions) = (world.web.links.size, world.web.junctions.size)
  for round in 2..=100 {
    erase(edit world, [Vec2.zero()], 1000)
    let_pods_get_home(edit world)
    if round == 100 { break }
    for line in small_grid() { draw(edit world, line) }
    for _ in 0..10 { world.step(usual_patience) }
  }

  expect (fill_grid(edit world) - first).abs() < first / 20
  expect world.web.links.size <= 2 * links and world.web.junctions.size <= 2 * junctions
}

test "drawing and erasing while the world is paused doesn't make it grow either" {
  var world = World(merge_and_fork())
  for _ in 0..100 { world.step(usual_patience) }
  for _ in 0..100 {
    erase(edit world, [Vec2.zero()], 1000)
    draw(edit world, [vec2(100, -100), vec2(100, 100)])
  }

  expect world.web.links.size == 12 and world.web.junctions.size == 8
}

test "a crowd stays at its erased station, and doesn't move to the next that's built" {
  var world = World(merge_and_fork())
  world.toggle_crowd(vec2(300, 0))
  erase(edit world, [Vec2.zero()], 1000)
  for line in small_grid() {
    draw(edit world, line)
    world.step(usual_patience)
  }

  expect world.demand.crowd.map(it => world.web.junctions[it].at) == vec2(300, 0)
}
