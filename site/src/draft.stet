// A plan that's being drawn on, and the steps that led to it.
import shading { Vec2 }
import extra/undo { History }
import ./map/plan as plans { Plan }
import ./map/sketch { Outcome }
import ./map/web { Web }

const most_steps = 100

// `settled` is the plan as the last step left it. `rubbed` is the web that the eraser is being
// dragged over, which saves building it for each move.
pub type Draft {
  pub readonly plan: Plan,
  pub readonly settled: Frozen<Plan>,
  rubbed: Web? = none,
  history: History<Frozen<Plan>> = History.new(most_steps),
}
  claim @history.max_steps == most_steps

pub fn Draft.new(plan: Plan) -> Draft { Draft { plan, settled: Frozen.of(plan) } }

pub fn Draft.can_undo(self) -> Bool { @history.can_undo() }

pub fn Draft.can_redo(self) -> Bool { @history.can_redo() }

pub fn Draft.draw(edit self, stroke: [Vec2]) -> ignorable Outcome {
  var web = @plan.build()
  outcome = sketch.draw(edit web, stroke)

  // The pencil keeps to the rules by its own method. If it ever slipped, the design couldn't be
  // opened again.
  @plan = @plan.revised(web.guideways()) else return :piece_left_out
  @rubbed = none
  outcome
}

pub fn Draft.erase(edit self, stroke: [Vec2], radius: F32) {
  var web = @rubbed.take() else @plan.build()
  if sketch.erase(edit web, stroke, radius) { @plan = @plan.keeping(web.guideways()) }
  @rubbed = web
}

// Makes one step of all that's been drawn and erased since the last. Returns false, and makes none,
// if that changed nothing.
pub fn Draft.end_step(edit self) -> ignorable Bool {
  @rubbed = none
  if @plan == @settled.value { return false }
  @history.record(replace(edit @settled, Frozen.of(@plan)))
  true
}

// Takes back all that's been drawn and erased since the last step.
pub fn Draft.give_up_step(edit self) {
  claim identical(@plan, old @settled.value)
  claim identical(@settled, old @settled) and identical(@history, old @history)

  @plan = @settled.value
  @rubbed = none
}

// These return false if there's no step to undo, or to redo. They end any step that's under way,
// since the history holds only whole ones, and what had been drawn would otherwise be lost.
pub fn Draft.undo(edit self) -> ignorable Bool {
  @end_step()
  if not @history.undo(edit @settled) { return false }
  @plan = @settled.value
  true
}

pub fn Draft.redo(edit self) -> ignorable Bool {
  @end_step()
  if not @history.redo(edit @settled) { return false }
  @plan = @settled.value
  true
}

// Undo brings back the plan from before the latest step, and Redo then the one from after, whether
// or not that step has been ended. This says nothing of undoing further back.
pub proof fn steps_come_back(draft: Draft) {
  require draft.plan != draft.settled.value
  claim identical(undone(draft).plan, draft.settled.value)
  claim identical(redone(undone(draft)).plan, draft.plan)
  claim identical(undone(ended(draft)).plan, draft.settled.value)
  claim identical(redone(undone(ended(draft))).plan, draft.plan)
}

spec fn ended(draft: Draft) -> Draft {
  var changed = draft
  changed.end_step()
  changed
}

spec fn undone(draft: Draft) -> Draft {
  var changed = draft
  changed.undo()
  changed
}

spec fn redone(draft: Draft) -> Draft {
  var changed = draft
  changed.redo()
  changed
}
