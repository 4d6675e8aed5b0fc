// The controls along the bottom of the window.
import icons { Drawing, Icon }
import ../desk
import ../settings { Pace, Tool }
import ./copy_link { CopyLink }
import ./help { Help }
import ./icon_button { IconButton }
import ./web_menu { WebMenu }

table tool_icon(tool: Tool) -> Drawing {
  :look  => icons.hand
  :draw  => icons.pencil
  :erase => icons.eraser
  :crowd => icons.party_popper
}

table pace_look(pace: Pace) -> (Str, Drawing) {
  :paused => ("Pause", icons.pause)
  :slow   => ("Slow motion", icons.snail)
  :normal => ("Play", icons.play)
  :fast   => ("Fast forward", icons.fast_forward)
}

pub view Toolbar() {
  <div class="toolbar glass">
    <div class="segmented" role="group" aria-label="Tool">
      for tool in Tool.all {
        <button aria-pressed={settings.tool == tool} on.click={settings.choose_tool(tool)}>
          <Icon name={tool_icon(tool)}/>{tool.label}
        </button>
      }
    </div>
    <div class="cluster">
      <IconButton
        label="Undo"
        icon={icons.undo_2}
        disabled={not desk.draft.can_undo()}
        on.click={desk.undo()}
      />
      <IconButton
        label="Redo"
        icon={icons.redo_2}
        disabled={not desk.draft.can_redo()}
        on.click={desk.redo()}
      />
    </div>
    <div class="cluster"><WebMenu/><CopyLink/></div>
    <div class="segmented" role="group" aria-label="Pace">
      for pace in Pace.all {
        (label, icon) = pace_look(pace)
        <button
          aria-label={label}
          data-tip={label}
          aria-pressed={settings.pace == pace}
          on.click={settings.choose_pace(pace)}
        >
          <Icon name={icon}/>
        </button>
      }
    </div>
    <Help/>
  </div>
}
