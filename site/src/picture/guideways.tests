import random
import ../edits { draw, erase }
import ../map/layouts { Layout }
import ../map/samples { merge_and_fork, random_place, random_stroke }
import ../rules/party { Limit }
import ../rules/traffic { usual_limit }
import ../world { World }
import ./lens { wide_lens }
import ./motion { Instant, Motion }

fn all_shoulders(used: LanesUsed, world: World) -> List<Strip> {
  shoulders(used, world.web, wide_lens, true) + shoulders(used, world.web, wide_lens, false)
}

// The corners of the triangles that a strip is drawn with.
fn corners_of(strip: Strip) -> List<Vec2> {
  List.filled_by(2 * (slices + 1), corner => {
    share = F32(corner / 2) / slices
    strip.point(share, if corner % 2 == 1 { strip.right_at(share) } else { -half_width })
  })
}

fn covers(corners: [Vec2], place: Vec2) -> Bool {
  for k in 2..corners.size {
    (a, b, c) = (corners[k - 2] - place, corners[k - 1] - place, corners[k] - place)
    sides = [a.cross(b), b.cross(c), c.cross(a)]
    if sides.all(it => it >= 0) or sides.all(it => it <= 0) { return true }
  }

  false
}

// Checks both flanks of each pod that shows. Returns how many are beyond the ordinary deck's lanes.
fn expect_deck_under_pods(used: LanesUsed, world: World) -> Int {
  var by_link = Map<Size, List<List<Vec2>>>(), outer = 0
  strips = all_shoulders(used, world)
  for link, it in world.web.links {
    by_link[link] =
      strips.filter(strip => strip.arc == it.arc or strip.onto == it.arc).map(corners_of)
  }

  for ride in world.fleet.rides.filter_map(it => it) {
    pose = Motion.of(ride, world.web).pose(Instant(world.traffic.now))
    if pose.presence < 0.1 { continue }
    link = ride.leg.pod.course.link
    flank = pose.heading.perpendicular() * 0.5
    for place in [pose.at - flank, pose.at + flank] {
      // Its own link's strips are tried first, for speed.
      expect by_link[link].any(corners => covers(corners, place))
        or strips.any(strip => covers(corners_of(strip), place))
    }

    if pose.stance.lane > 3.5 { outer += 1 }
  }

  outer
}

fn run(
  edit world: World,
  edit used: LanesUsed,
  ticks: Int,
  patience: Size,
  limit: Limit = usual_limit,
) {
  for _ in 0..ticks {
    moved = world.step(patience, limit)
    used.notice(world, moved)
    used.forget_erased(world)
  }
}

test "every pod has deck under it, in any lane, on a turn and on a guideway that's been erased" {
  set_time_limit(600s)
  (layout, patience) = each((Layout.eddies, 600), (Layout.metropolis, 0), (Layout.blank, 120))
  var world = World(layout.build()), rng = random.new(1), outer = 0
  for _ in 0..6 { draw(edit world, random_stroke(edit rng)) }
  for _ in 0..500 { world.step(patience) }

  // A scene starts from the pods that are out, as it does after the GPU was lost.
  var used = LanesUsed.of(world)
  for _ in 0..6 {
    outer += expect_deck_under_pods(used, world)
    erase(edit world, [random_place(edit rng)], 60)
    draw(edit world, random_stroke(edit rng))
    run(edit world, edit used, 70, patience)
  }

  expect outer > 100
}

test "every pod has deck under it at a limit of 2, from the start or as long trains break up" {
  set_time_limit(600s)
  var world = World(Layout.eddies.build()), used = LanesUsed.of(world)
  run(edit world, edit used, 1100, 600, each(Limit(2), usual_limit))
  for ticks in [100, 300, 2100] {
    run(edit world, edit used, ticks, 600, 2)
    expect expect_deck_under_pods(used, world) > 100
  }
}

test "an erased web leaves no deck behind once its pods are home" {
  var world = World(merge_and_fork()), used = LanesUsed.of(world)
  run(edit world, edit used, 300, 60)
  erase(edit world, [Vec2.zero()], 1000)
  used.forget_erased(world)
  expect not all_shoulders(used, world).is_empty()

  run(edit world, edit used, 1000, 60)
  expect all_shoulders(used, world).is_empty()
}
