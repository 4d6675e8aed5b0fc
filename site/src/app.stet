// The page.
import browser
import extra/zoomable/buttons { Buttons }
import widgets/dialog
import widgets/toasts { ToastList }
import widgets/tooltips { Tooltips }
import ./camera { closest_zoom }
import ./desk
import ./device
import ./hand
import ./keep/shelf
import ./keys
import ./ride_along
import ./settings
import ./stage
import ./viewpoint
import ./views/panel { Panel }
import ./views/pod_card { PodCard }
import ./views/toolbar { Toolbar }
import ./world { World }

// The world only moves on by way of the stage, which is proved to go by the dial and the limit.
claim never uses World.step except [stage.Stage.tick]

// The web is replaced only if there's nothing to lose, or the viewer has agreed.
claim before desk.replace_web(_, _) {
  desk.has_unsaved_changes() returned false or dialog.confirm returned true
}

// Only the shelf writes to the browser's storage, and it's proved to leave other tabs' work alone.
claim never uses Storage.set except [shelf.save, shelf.remove, shelf.note_use]

// A design is deleted only if the viewer has agreed.
claim before desk.discard(_) { dialog.confirm returned true }

// The camera would otherwise stay with a pod that's being followed.
fn show_all() {
  ride_along.get_off()
  viewpoint.show_all(desk.draft.plan)
}

view Page() {
  // A step that's made before the first web opens could be saved over what a crash had taken.
  <main
    class="dark"
    inert={desk.openings == 0}
    on.keydown={keys.press(event)}
    on.pointerdown={hand.press_anywhere(event)}
  >
    <canvas
      class="tool-{settings.tool.name}"
      role="img"
      aria-label="Pods on a web of guideways at night"
      tabindex="0"
      on.keydown={hand.press_key(event)}
      on.mount={await stage.play(element)}
      on.pointerdown={hand.press(event)}
      on.pointermove={hand.move(event)}
      on.pointerup={hand.lift(event)}
      on.pointercancel={hand.cancel(event)}
      on.contextmenu={event.prevent_default()}
      on.wheel={hand.turn_wheel(event)}
    ></canvas>
    <div class="crosshair"></div>
    <Panel/>
    <footer>
      if ride_along.passenger is some(passenger) { <PodCard passenger={passenger}/> }
      <div class="zoom">
        <Buttons
          can_zoom_in={viewpoint.goal.zoom < closest_zoom}
          can_zoom_out={viewpoint.can_zoom_out}
          on.zoom={if value == 0 { show_all() } else { viewpoint.zoom_by(value) }}
        />
      </div>
      if desk.is_unsaved {
        <p class="hint glass unsaved" role="alert">
          "This isn't saved, as the browser's storage is full or refused. Copy a link to keep it."
        </p>
      }
      <p class="hint glass">
        if hand.is_anchored {
          "Move with the arrows and press Enter again, or Escape to give up."
        } else if stage.is_hurrying {
          "Hurrying ahead while the pods settle…"
        } else {
          {settings.tool.hint}
        }
      </p>
      <Toolbar/>
    </footer>
    if device.has_gpu == false {
      <p class="notice glass" role="alert">"This page needs WebGPU."</p>
    }
    <dialog.ConfirmDialog/>
    <ToastList/>
    <Tooltips/>
  </main>
}
