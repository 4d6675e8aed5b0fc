// What Undo and Redo do to a world that's running.
import random
import shading { Vec2, vec2 }
import ./edits { draft_of, draw_step }
import ./map/arc { Arc }
import ./map/inspection { guideways_of, unjoined_crossings }
import ./map/layouts { Layout }
import ./map/samples { huge_grid, random_place, random_stroke, small_grid }
import ./map/web { Web }
import ./rules/traffic { fleet_size }
import ./watcher { Watcher }
import ./world { World, ticks_per_second }
import ./worlds { let_pods_get_home, usual_patience }

// What someone would see of a web: each open link with the places that it joins, and the stations.
data Sight { links: List<(Vec2, Arc, Vec2)>, stations: List<Vec2> }

fn sight_of(web: Web) -> Sight {
  open = web.links.filter(link => link.is_open())
  Sight {
    links: open
      .map(link => (web.junctions[link.from].at, link.arc, web.junctions[link.to].at))
      .sorted_by(((from, arc, _)) => (order_of(from), order_of(arc.middle))),
    stations: Set.of(open.map(link => link.from))
      .map(id => web.junctions[id].at)
      .sorted_by(order_of),
  }
}

fn order_of(place: Vec2) -> (u32, u32) { (place.x.bits(), place.y.bits()) }

test "after 200 quick turns of Undo and Redo with the whole fleet out, every pod arrives" {
  set_time_limit(900s)
  var watcher = Watcher(World(Layout.eddies.build()), usual_patience)
  var draft = draft_of(watcher.world.web)
  watcher.watch(1200)
  expect watcher.world.traffic.destinations.size == fleet_size

  eddies = sight_of(watcher.world.web)
  draft.draw([vec2(-500, -100), vec2(500, 150)])
  watcher.follow(draft.plan)
  crossed = sight_of(watcher.world.web)
  expect eddies.links.size == 2 * 330 and crossed.links.size == 2 * 336

  watcher.watch(100)
  for turn in 0..200 {
    expect draft.undo()
    watcher.follow(draft.plan)
    expect sight_of(watcher.world.web) == eddies
    watcher.watch(turn % 3)

    expect draft.redo()
    watcher.follow(draft.plan)
    expect sight_of(watcher.world.web) == crossed
    watcher.watch(turn % 2)
  }

  expect watcher.world.web.links.size < 2 * 400
  watcher.finish(within: 8000)
}

test "an erased grid comes back and fills again, whether its pods are leaving or long gone" {
  set_time_limit(300s)
  var world = World(Layout.blank.build()), draft = draft_of(world.web)
  for line in small_grid() {
    draw_step(edit draft, line)
    world.follow(draft.plan)
  }

  grid = sight_of(world.web)
  for _ in 0..600 { world.step(usual_patience) }

  draft.erase([Vec2.zero()], 1000)
  world.follow(draft.plan)
  if each(false, true) { let_pods_get_home(edit world) } else { world.step(usual_patience) }

  expect draft.undo()
  world.follow(draft.plan)
  expect sight_of(world.web) == grid and grid.links.size == 2 * 70

  // It has pods on it at once, as there are on a guideway that's just been drawn.
  var has_moved = false
  for _ in 0..ticks_per_second {
    if not world.step(usual_patience).is_empty() { has_moved = true }
  }

  expect has_moved
  for _ in 0..2000 { world.step(usual_patience) }
  expect 14_000 < world.fleet.totals.pods < 16_000
}

test "a full map comes back, though other guideways have taken the room that was erased" {
  set_time_limit(900s)
  var world = World(Layout.blank.build()), draft = draft_of(world.web)
  for line in huge_grid() { draft.draw(line) }
  for x in [1500, 1600] { draft.draw([vec2(F32(x), -1500), vec2(F32(x), -1425)]) }
  draft.end_step()
  world.follow(draft.plan)
  full = sight_of(world.web)
  expect guideways_of(world.web).size == 2000
  for _ in 0..300 { world.step(usual_patience) }

  draft.erase([vec2(-2150, -1550)], 720)
  draft.end_step()
  world.follow(draft.plan)
  expect guideways_of(world.web).size <= 1900

  var rng = random.new(1), steps = 1
  while guideways_of(world.web).size < 2000 {
    draft.draw(random_stroke(edit rng).map(it => it + vec2(-1800, -1200)))
    steps += Int(draft.end_step())
    world.follow(draft.plan)
    for _ in 0..10 { world.step(usual_patience) }
  }

  // No pod is left on a guideway that was erased.
  while any link in 0..world.web.links.size { world.upkeep(link) == :closing } {
    world.step(usual_patience)
  }

  for _ in 0..steps {
    expect draft.undo()
    world.follow(draft.plan)
    expect guideways_of(world.web).size <= 2000 and unjoined_crossings(world.web) == []
    world.step(usual_patience)
  }

  expect sight_of(world.web) == full
}

test "however steps are undone and redone, the web is as it was, and every pod keeps the rules" {
  set_time_limit(600s)
  var watcher = Watcher(World(Layout.blank.build()), 60), rng = random.new(each(0..10))
  var draft = draft_of(watcher.world.web)
  var sights: List<Sight> = [sight_of(watcher.world.web)]
  var place = 0
  for _ in 0..60 {
    match rng.below(5) {
      0 | 1 => draft.draw(random_stroke(edit rng))
      2 => draft.erase([random_place(edit rng)], 120)
      3 => for _ in 0..rng.below(4) { place -= Int(draft.undo()) }
      else => for _ in 0..rng.below(4) { place += Int(draft.redo()) }
    }

    watcher.follow(draft.plan)
    if draft.end_step() {
      sights = sights[..=place] + [sight_of(watcher.world.web)]
      place += 1
    }

    expect sight_of(watcher.world.web) == sights[place]
    watcher.watch(rng.below(3) * rng.below(60))
  }

  expect watcher.finish(within: 8000) > 100
}

test "a crowd that was at an erased station gathers there again once that's undone" {
  var world = World(Layout.blank.build()), draft = draft_of(world.web)
  draw_step(edit draft, [vec2(0, 0), vec2(200, 0)])
  world.follow(draft.plan)
  world.toggle_crowd(vec2(200, 0))
  draft.erase([Vec2.zero()], 10)
  draft.end_step()
  world.follow(draft.plan)
  draw_step(edit draft, [vec2(0, 300), vec2(200, 300)])
  world.follow(draft.plan)
  expect draft.undo() and draft.undo()
  world.follow(draft.plan)
  expect world.demand.crowd == world.web.junction_near(vec2(200, 0), 1)
}
