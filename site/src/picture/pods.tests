import ../edits { erase }
import ../map/samples { merge_and_fork }
import ./lens { wide_lens }

fn figures_after(edit pods: Pods, edit world: World, ticks: Int) -> Int {
  for _ in 0..ticks { pods.notice(world.step(0)) }
  pods.move(world, List.filled(6, white), Instant(world.traffic.now), wide_lens)
  pods.figures.items().count(figure => figure is not none)
}

test "a pod that runs its whole last link between two frames leaves the picture" {
  var world = World(merge_and_fork())
  var pods = Pods.of(world)
  expect figures_after(edit pods, edit world, 100) > 0
  erase(edit world, [Vec2.zero()], 1000)
  expect figures_after(edit pods, edit world, 1000) == 0
}
