// What the viewer has chosen.
import ./rules/party { Limit }
import ./rules/traffic { usual_limit }
import ./world { ticks_per_second }

// The dial's settings, in seconds. They're closest at the low end, where a little goes a long way.
const notch_seconds: List<F64> = [0, 0.2, 0.5, 1, 2, 3, 4, 6, 8, 10, 12, 15, 20, 25, 30]

// The same, in ticks.
pub const notches: List<Size> =
  notch_seconds.map(seconds => (seconds * ticks_per_second).round().to_int_clamped(0, 1_000_000))

pub type Notch = Int where 0 <= it < notches.size

// The choices for the longest train.
pub const limits: List<Limit> = [2, 4, 8, 16, 40, usual_limit]

pub table Pace | speed: F64 {
  paused       | 0
  slow         | 0.3
  normal       | 1
  fast         | 3
}

pub table Tool | label: Str | hint: Str {
  look         | "Look"     | "Tap a pod to ride along, or drag and zoom to explore."
  draw         | "Draw"     | "Drag to draw a guideway. It joins any that it crosses."
  erase        | "Erase"    | "Drag over guideways to close them. Their pods will still get home."
  crowd        | "Crowd"    | "Tap a station to send a crowd there in white pods. Tap it again to stop."
}

pub var tool = Tool.look
pub var notch: Notch = 12
pub var limit = usual_limit
pub var pace = Pace.normal
pub var is_help_shown = false

pub live patience: Size = notches[@notch]

pub fn turn_dial(to: Int) { @notch = to.clamp(0, notches.size - 1) }

pub fn choose_limit(chosen: Limit) { @limit = chosen }

pub fn choose_tool(chosen: Tool) { @tool = chosen }

pub fn choose_pace(chosen: Pace) { @pace = chosen }

pub fn show_help(is_shown: Bool) { @is_help_shown = is_shown }
