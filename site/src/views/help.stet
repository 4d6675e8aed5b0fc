// The keyboard's shortcuts, and a dialog that explains them and the picture.
import icons { Icon }
import widgets/dialog { Dialog }
import widgets/shortcuts { Command, Listener, Sheet }
import ../desk
import ../ride_along
import ../settings { Tool }

type Action = use_tool(Tool) | turn_dial(Int) | undo | redo | pause | get_off | explain

live commands: List<Command<Action>> = [
  Command { id: :turn_dial(-1), label: "Less patience", keys: "[" },
  Command { id: :turn_dial(1), label: "More patience", keys: "]" },
  Command { id: :use_tool(:look), label: "Look around", keys: "l" },
  Command { id: :use_tool(:draw), label: "Draw guideways", keys: "d" },
  Command { id: :use_tool(:erase), label: "Erase guideways", keys: "e" },
  Command { id: :use_tool(:crowd), label: "Call a crowd", keys: "c" },
  Command { id: :undo, label: "Undo", keys: "mod+z" },
  Command { id: :redo, label: "Redo", keys: "mod+shift+z" },
  Command { id: :pause, label: "Pause or play", keys: "p" },
  Command { id: :get_off, label: "Stop following a pod", keys: "escape" },
  Command { id: :explain, label: "Show this", keys: "?" },
]

var listener = Listener()
var is_open = false

pub fn press_key(event: KeyEvent) {
  chosen = @listener.press(event, @commands) else return
  match chosen {
    :use_tool(tool) => settings.choose_tool(tool)
    :turn_dial(notches) => settings.turn_dial(settings.notch + notches)
    :undo => desk.undo()
    :redo => desk.redo()
    :pause => settings.choose_pace(if settings.pace is :paused { :normal } else { :paused })
    :get_off => ride_along.get_off()
    :explain => @is_open = true
  }
}

pub view Help() {
  <button
    class="ghost icon"
    aria-label="How it works"
    data-tip="How it works"
    on.click={@is_open = true}
  >
    <Icon name={icons.info}/>
  </button>
  if @is_open {
    <Dialog aria-label="About this world" on.close={@is_open = false}>
      // The focus would start on Close, and scroll past the top in a short window.
      <h2 tabindex="-1" autofocus>"About this world"</h2>
      <p>
        "A pod that breaks the wind burns like a spark. One that rides behind another meets 70% less "
        "drag. So just past a merge, a pod may dim and wait for others that it knows are coming its way."
      </p>
      <p>
        "Each slides into its own place in the train, with those that turn off first at the back. "
        "That sorts them into stripes, and lets the train peel apart at a fork."
      </p>
      <p>
        "Patience is the most that a pod will wait in a whole trip. Zoom in on a junction in slow motion to see a train zip together."
      </p>
      <p>
        "Longest train is the most pods that a train may have. Turn it down, and longer ones come apart at "
        "the next junctions, each part with a leader that meets the full drag. Turn it up, and they grow "
        "again as they meet. To choose it with the keys, Tab to a number and press Enter."
      </p>
      <p>
        "What you draw is saved in this browser, and listed in the Web menu. To pass it on, or to keep it "
        "somewhere else, copy its link. To choose a web with the keys, Tab to the menu and press Space or the arrows."
      </p>
      <p>
        "With the map in focus, the arrows move it, in small steps with Shift, and + and - zoom. "
        "Enter uses the tool at the crosshair. To draw or erase, press it at each end of a line."
      </p>
      <Sheet commands={@commands}/>
      <footer><button on.click={@is_open = false}>"Close"</button></footer>
    </Dialog>
  }
}
