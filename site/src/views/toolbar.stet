// The controls along the bottom of the window.
import icons { Drawing, Icon }
import ../map/layouts { Layout }
import ../settings { Pace }

table pace_look(pace: Pace) -> (Str, Drawing) {
  :paused => ("Pause", icons.pause)
  :slow   => ("Slow motion", icons.snail)
  :normal => ("Play", icons.play)
  :fast   => ("Fast forward", icons.fast_forward)
}

pub view Toolbar() {
  <div class="toolbar glass">
    <select aria-label="Web" value={settings.layout} on.change={settings.choose_layout(value)}>
      for layout in Layout.all {
        <option value={layout.name}>{layout.label}</option>
      }
    </select>
    <div class="segmented" role="group" aria-label="Pace">
      for pace in Pace.all {
        (label, icon) = pace_look(pace)
        <button
          aria-label={label}
          data-tip={label}
          aria-pressed={settings.pace == pace}
          on.click={settings.choose_pace(pace)}
        >
          <Icon name={icon}/>
        </button>
      }
    </div>
  </div>
}
