// The controls along the bottom of the window.
import icons { Drawing, Icon }
import widgets/dialog
import ../desk
import ../map/layouts { Layout }
import ../settings { Pace, Tool }
import ./help { Help }
import ./icon_button { IconButton }

table tool_icon(tool: Tool) -> Drawing {
  :look  => icons.hand
  :draw  => icons.pencil
  :erase => icons.eraser
  :crowd => icons.party_popper
}

table pace_look(pace: Pace) -> (Str, Drawing) {
  :paused => ("Pause", icons.pause)
  :slow   => ("Slow motion", icons.snail)
  :normal => ("Play", icons.play)
  :fast   => ("Fast forward", icons.fast_forward)
}

action change_web(layout: Layout) {
  skip if running

  if desk.has_changes() {
    is_agreed = await dialog.confirm(
      "Throw away your changes?",
      detail: "What you've drawn and erased will be lost if you go to {layout.label}.",
      accept: "Throw away",
      decline: "Keep them",
      is_destructive: true,
    )
    if not is_agreed { return }
  }

  desk.open(layout)
}

pub view Toolbar() {
  <div class="toolbar glass">
    <div class="segmented" role="group" aria-label="Tool">
      for tool in Tool.all {
        <button aria-pressed={settings.tool == tool} on.click={settings.choose_tool(tool)}>
          <Icon name={tool_icon(tool)}/>{tool.label}
        </button>
      }
    </div>
    <div class="cluster">
      <IconButton
        label="Undo"
        icon={icons.undo_2}
        disabled={not desk.draft.can_undo()}
        on.click={desk.undo()}
      />
      <IconButton
        label="Redo"
        icon={icons.redo_2}
        disabled={not desk.draft.can_redo()}
        on.click={desk.redo()}
      />
    </div>
    <select aria-label="Web" value={desk.layout} on.change={change_web(value)}>
      for layout in Layout.all {
        <option value={layout.name}>{layout.label}</option>
      }
    </select>
    <div class="segmented" role="group" aria-label="Pace">
      for pace in Pace.all {
        (label, icon) = pace_look(pace)
        <button
          aria-label={label}
          data-tip={label}
          aria-pressed={settings.pace == pace}
          on.click={settings.choose_pace(pace)}
        >
          <Icon name={icon}/>
        </button>
      }
    </div>
    <Help/>
  </div>
}
