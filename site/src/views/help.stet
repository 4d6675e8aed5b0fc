// A dialog that explains the picture and the keys, and the button that opens it.
import icons { Icon }
import widgets/dialog { Dialog }
import widgets/shortcuts { Sheet }
import ../keys
import ../settings

pub view Help() {
  <button
    class="ghost icon"
    aria-label="How it works"
    data-tip="How it works"
    on.click={settings.show_help(true)}
  >
    <Icon name={icons.info}/>
  </button>
  if settings.is_help_shown {
    <Dialog aria-label="About this world" on.close={settings.show_help(false)}>
      // The focus would start on Close, and scroll past the top in a short window.
      <h2 tabindex="-1" autofocus>"About this world"</h2>
      <p>
        "A pod that breaks the wind burns like a spark. One that rides behind another meets 70% less "
        "drag. So just past a merge, a pod may dim and wait for others that it knows are coming its way."
      </p>
      <p>
        "Each slides into its own place in the train, with those that turn off first at the back. "
        "That sorts them into stripes, and lets the train peel apart at a fork."
      </p>
      <p>
        "Patience is the most that a pod will wait in a whole trip. Zoom in on a junction in slow motion to see a train zip together."
      </p>
      <p>
        "Longest train is the most pods that a train may have. Turn it down, and longer ones come apart at "
        "the next junctions, each part with a leader that meets the full drag. Turn it up, and they grow "
        "again as they meet. To choose it with the keys, Tab to a number and press Enter."
      </p>
      <p>
        "What you draw is saved in this browser, and listed in the Web menu. To pass it on, or to keep it "
        "somewhere else, copy its link. To choose a web with the keys, Tab to the menu and press Space or the arrows."
      </p>
      <p>
        "With the map in focus, the arrows move it, in small steps with Shift, and + and - zoom. "
        "Enter uses the tool at the crosshair. To draw or erase, press it at each end of a line."
      </p>
      <Sheet commands={keys.commands}/>
      <footer><button on.click={settings.show_help(false)}>"Close"</button></footer>
    </Dialog>
  }
}
