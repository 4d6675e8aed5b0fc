// The dial that sets everyone's patience. A hidden slider works it from the keyboard.
import ../settings { notches }
import ../world { seconds_in }

// The dial turns this many degrees each way from the top.
const sweep = 135.0

fn degrees_at(notch: Int) -> F64 { (2 * F64(notch) / F64(notches.size - 1) - 1) * sweep }

fn notch_under(event: PointerEvent) -> Int {
  degrees = (event.x - event.width / 2).atan2(event.height / 2 - event.y).to_degrees()
  ((degrees / sweep + 1) / 2 * F64(notches.size - 1)).round().to_int_clamped(0, notches.size - 1)
}

pub view Dial() {
  var is_held = false
  live seconds = seconds_in(F64(settings.patience))

  // A drag across the gap at the bottom shouldn't flip the dial from one end to the other.
  fn drag(event: PointerEvent) {
    notch = notch_under(event)
    if @is_held and (notch - settings.notch).abs() < notches.size / 2 { settings.turn_dial(notch) }
  }

  <div class="dial">
    <svg
      viewBox="-50 -50 100 100"
      aria-hidden="true"
      on.pointerdown={
        @is_held = true
        settings.turn_dial(notch_under(event))
      }
      on.pointermove={drag(event)}
      on.pointerup={@is_held = false}
      on.pointercancel={@is_held = false}
    >
      // The marks grow from sparks into a train.
      for notch in 0..notches.size {
        length = 2.5 + F64(notch) * 0.85
        <rect
          x={-length / 2}
          y="-47"
          width={length}
          height="4"
          rx="2"
          transform="rotate({degrees_at(notch)})"
          fill="hsl({400 - notch * 17} 95% 66%)"
          class.unlit={notch > settings.notch}
        />
      }
      <circle class="knob" r="37"/>
      <circle class="pointer" cy="-31" r="3" transform="rotate({degrees_at(settings.notch)})"/>
    </svg>
    <p><strong>"{@seconds} s"</strong><small>"patience"</small></p>
    <input
      class="sr-only"
      type="range"
      aria-label="Patience"
      aria-valuetext="{@seconds} seconds"
      min="0"
      max={notches.size - 1}
      value={settings.notch}
      on.input={settings.turn_dial(value)}
    />
  </div>
}
