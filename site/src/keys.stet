// The shortcuts, which work anywhere on the page. The keys that work the map are in hand.stet.
import widgets/shortcuts { Command, Listener }
import ./desk
import ./ride_along
import ./settings { Tool }

pub type Action = use_tool(Tool) | turn_dial(Int) | undo | redo | pause | get_off | explain

pub live commands: List<Command<Action>> = [
  Command { id: :turn_dial(-1), label: "Less patience", keys: "[" },
  Command { id: :turn_dial(1), label: "More patience", keys: "]" },
  Command { id: :use_tool(:look), label: "Look around", keys: "l" },
  Command { id: :use_tool(:draw), label: "Draw guideways", keys: "d" },
  Command { id: :use_tool(:erase), label: "Erase guideways", keys: "e" },
  Command { id: :use_tool(:crowd), label: "Call a crowd", keys: "c" },
  Command { id: :undo, label: "Undo", keys: "mod+z" },
  Command { id: :redo, label: "Redo", keys: "mod+shift+z" },
  Command { id: :pause, label: "Pause or play", keys: "p" },
  Command { id: :get_off, label: "Stop following a pod", keys: "escape" },
  Command { id: :explain, label: "Show this", keys: "?" },
]

var listener = Listener()

pub fn press(event: KeyEvent) {
  chosen = @listener.press(event, @commands) else return
  match chosen {
    :use_tool(tool) => settings.choose_tool(tool)
    :turn_dial(notches) => settings.turn_dial(settings.notch + notches)
    :undo => desk.undo()
    :redo => desk.redo()
    :pause => settings.choose_pace(if settings.pace is :paused { :normal } else { :paused })
    :get_off => ride_along.get_off()
    :explain => settings.show_help(true)
  }
}
