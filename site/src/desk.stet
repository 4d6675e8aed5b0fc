// The web that's open, and each change to it. A change is made and saved at once, and the world
// catches up with it in its next frame. This file has the editing, and the parts have the rest.
import browser
import router
import shading { Vec2 }
import storage
import unicode
import widgets/dialog
import widgets/toasts
import ./draft as drafts { Draft }
import ./keep/names { blank_stem, is_name, is_taken, longest_name, numbered }
import ./keep/packing { Parcel }
import ./keep/shelf { Saved }
import ./map/layouts { Layout }
import ./map/plan as plans { Plan }
import ./settings { limits, notches }

part desk/designs, desk/dialogs, desk/links, desk/opening, desk/saving

// A linked web isn't saved. It's in the address until it becomes a design.
pub type Source = ready_made(Layout) | design(name: Text) | linked(name: Text)

pub fn Source.name(self) -> Text {
  match self {
    :ready_made(layout) => layout.label
    :design(name) | :linked(name) => name
  }
}

pub var source = Source.ready_made(:blank)
pub var draft = Draft(Plan())

// How many webs have been opened.
pub var openings = 0

pub fn draw(stroke: [Vec2]) {
  match @draft.draw(stroke) {
    :whole => {}
    :piece_left_out =>
      toasts.show("A piece of your line was left out, as there's no room for its junctions.")
    :map_full => toasts.show("This map is full. Erase some guideways to make room.")
  }
}

pub fn erase(from: Vec2, to: Vec2, radius: F32) { @draft.erase([from, to], radius) }

pub fn end_step() {
  if @draft.end_step() { save() }
}

pub fn give_up_step() { @draft.give_up_step() }

// The draft would end a drag's step itself, but wouldn't say so. It's ended here first so that it's
// saved like any other, as it has to be when Redo then finds nothing to redo.
pub fn undo() {
  end_step()
  if @draft.undo() { save() }
}

pub fn redo() {
  end_step()
  if @draft.redo() { save() }
}
