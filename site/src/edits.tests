// Changes a web as the page does, by way of a draft.
import shading { Vec2 }
import ./draft { Draft }
import ./map/plan { Plan }
import ./map/sketch { Outcome }
import ./map/web { Web }
import ./world { World }

pub fn draft_of(web: Web) -> Draft {
  Draft(Plan.of(web.guideways()) else panic("the web breaks a rule"))
}

// Returns false if the stroke changed nothing, and so made no step.
pub fn draw_step(edit draft: Draft, stroke: [Vec2]) -> ignorable Bool {
  draft.draw(stroke)
  draft.end_step()
}

pub fn draw(edit world: World, stroke: [Vec2]) -> ignorable Outcome {
  var draft = draft_of(world.web)
  outcome = draft.draw(stroke)
  if draft.end_step() { world.follow(draft.plan) }
  outcome
}

pub fn erase(edit world: World, stroke: [Vec2], radius: F32) {
  var draft = draft_of(world.web)
  draft.erase(stroke, radius)
  if draft.end_step() { world.follow(draft.plan) }
}
