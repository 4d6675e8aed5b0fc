// Changes a world's web as the page does, by way of a draft.
import shading { Vec2 }
import ./draft { Draft, Outcome }
import ./map/plan { Plan }
import ./world { World }

pub fn draft_of(world: World) -> Draft {
  Draft(Plan.of(world.web.guideways()) else panic("the web breaks a rule"))
}

pub fn draw(edit world: World, stroke: [Vec2]) -> ignorable Outcome {
  var draft = draft_of(world)
  outcome = draft.draw(stroke)
  if draft.end_step() { world.follow(draft.plan) }
  outcome
}

pub fn erase(edit world: World, stroke: [Vec2], radius: F32) {
  var draft = draft_of(world)
  draft.erase(stroke, radius)
  if draft.end_step() { world.follow(draft.plan) }
}
