// How much a map holds, and how erasing makes room on it.
import random
import shading { Vec2, vec2 }
import ./demand { notice_ticks }
import ./fleet { turn_cells }
import ./map/inspection { guideways_of }
import ./map/layouts { Layout }
import ./map/samples { huge_grid, random_stroke, small_grid }
import ./watcher { Watcher }
import ./world { Outcome, World, ticks_per_second }

const patience = 20 * ticks_per_second

fn open_guideways(world: World) -> Int { guideways_of(world.web).size }

test "a grid can be drawn and erased 100 times, and every pod arrives" {
  set_time_limit(600s)
  var watcher = Watcher(World(Layout.blank.build()), 2 * ticks_per_second)
  for _ in 0..100 {
    for line in small_grid() { watcher.draw(line) }
    expect open_guideways(watcher.world) == 70
    watcher.watch(40)
    watcher.erase(Vec2.zero(), 1000)
  }

  expect watcher.finish(within: 3000) > 1000
}

test "whatever was drawn and erased before, a drawing is built alike, and the world is no larger" (
  seed: u32,
) {
  set_time_limit(300s)
  var world = World(Layout.blank.build()), rng = random.new(seed), links = 0, junctions = 0
  for _ in 0..40 {
    var alone = World(Layout.blank.build())
    for _ in 0..1 + rng.below(4) {
      stroke = random_stroke(edit rng)
      expect world.draw(stroke) == alone.draw(stroke)
    }

    expect open_guideways(world) == open_guideways(alone)

    // The work of a tick or a frame goes by these lists. They may also hold the last drawing.
    links = max(links, alone.web.links.size)
    junctions = max(junctions, alone.web.junctions.size)
    expect world.web.links.size <= 2 * links and world.web.junctions.size <= 2 * junctions

    for _ in 0..rng.below(20) { world.step(0) }
    world.erase([Vec2.zero()], 10_000)
    let_pods_get_home(edit world)
  }
}

fn let_pods_get_home(edit world: World) {
  for _ in 0..notice_ticks { world.step(patience) }
  while world.fleet.totals.pods > 0 { world.step(patience) }
  for _ in 0..turn_cells { world.step(patience) }
}

test "the huge grid stops at the limit, and erasing a corner makes room while its pods leave" {
  set_time_limit(600s)
  var world = World(Layout.blank.build())
  var outcomes = List<Outcome>()
  for line in huge_grid() { outcomes.push(world.draw(line)) }
  expect outcomes.last() == :map_full and not outcomes.has(:piece_left_out)
  full = open_guideways(world)
  expect 1997 < full <= 2000

  for _ in 0..1400 { world.step(patience) }
  world.erase([vec2(-2150, -1550)], 720)
  erased = open_guideways(world)
  expect erased <= full - 100
  expect world.fleet.rides.any(
    it => it is some(ride) and world.upkeep(ride.leg.pod.course.link) == :closing
  )

  expect world.draw([vec2(-2100, -1400), vec2(-1800, -1400)]) == :whole
  expect open_guideways(world) == erased + 2
}

test "with room for ten more guideways, a long scribble is built from its start" {
  set_time_limit(300s)
  var world = World(Layout.blank.build())
  for line in huge_grid() { world.draw(line) }

  var x: F32 = -2100
  while open_guideways(world) > 1990 {
    world.erase([vec2(x, -1500)], 5)
    x += 105
  }

  // The grid stopped short of the right edge, where it has only its lines across.
  scribble =
    List.filled_by(151, k => vec2(F32(2000 - k * 8 - k % 2 * 250), F32(k % 2 * 150 - 1462)))
  expect [scribble[0], scribble[150]].all(end => world.web.link_near(end, 10) is none)
  expect world.draw(scribble) == :map_full
  expect 1997 < open_guideways(world) <= 2000
  expect world.web.link_near(scribble[0], 10) is not none
  expect world.web.link_near(scribble[150], 10) is none
}
