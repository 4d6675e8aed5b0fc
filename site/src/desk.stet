// The web that's open, and each change to it. A change is made here at once, and the world catches
// up with it in its next frame.
import router
import shading { Vec2 }
import widgets/toasts
import ./draft as drafts { Draft }
import ./map/layouts { Layout }
import ./map/plan { Plan }
import ./settings

pub var layout = Layout.eddies
pub var draft = Draft(plan_of(:eddies))

// How many webs have been opened.
pub var openings = 0
var is_edited = false

// Whether the web has changes of the viewer's, which would be lost with it.
pub fn has_changes() -> Bool { @is_edited }

task guard_changes {
  run while @is_edited

  await router.ask_before_leaving("Leave, and lose what you've drawn?")
}

fn plan_of(chosen: Layout) -> Plan {
  Plan.of(chosen.build().guideways()) else panic("a ready-made web breaks a rule")
}

pub fn open(chosen: Layout) {
  @layout = chosen
  @draft = Draft(plan_of(chosen))
  @openings += 1
  @is_edited = false
  settings.choose_tool(if chosen is :blank { :draw } else { :look })
}

pub fn draw(stroke: [Vec2]) {
  match @draft.draw(stroke) {
    :whole => {}
    :piece_left_out =>
      toasts.show("A piece of your line was left out, as there's no room for its junctions.")
    :map_full => toasts.show("This map is full. Erase some guideways to make room.")
  }
}

pub fn erase(from: Vec2, to: Vec2, radius: F32) { @draft.erase([from, to], radius) }

pub fn end_step() {
  if @draft.end_step() { @is_edited = true }
}

pub fn undo() {
  end_step()
  @draft.undo()
}

pub fn redo() {
  end_step()
  @draft.redo()
}
