// The title, the dial, the longest train, and what those are doing to the fleet.
import ../readings { Report }
import ../rules/traffic { fleet_size }
import ../settings
import ../world { seconds_in }
import ./dial { Dial }

pub view Panel() {
  live latest = readings.history.last() else Report {}

  <section class="panel glass">
    <header>
      <h1>"Trains That Make Themselves"</h1>
      <p>
        "Each pod wears the color of where it's going. Give them patience, and they'll wait for company."
      </p>
    </header>
    <Dial/>
    <LongestTrain/>
    <dl class="readings">
      <Reading
        label="Pods out"
        figure={@latest.totals.pods.with_commas()}
        out_of={fleet_size}
        past={readings.history.map(it => F64(it.totals.pods))}
      />
      <Reading
        label="Typical train"
        figure={@latest.totals.typical_train().to_fixed(0)}
        past={readings.history.map(it => it.totals.typical_train())}
      />
      <Reading
        label="Drag saved"
        figure="{(@latest.totals.drag_saved() * 100).to_fixed(0)}%"
        past={readings.history.map(it => it.totals.drag_saved())}
      />
      <Reading
        label="Wait so far"
        figure="{seconds_in(@latest.average_wait).to_fixed(1)} s"
        past={readings.history.map(it => it.average_wait)}
      />
    </dl>
    if readings.is_web_too_small {
      <p class="advice">"More guideways would bring out more pods."</p>
    }
  </section>
}

view LongestTrain() {
  <div class="limit" role="group" aria-labelledby="limit-label">
    <span id="limit-label">"Longest train"</span>
    <div class="segmented">
      for limit in settings.limits {
        <button
          aria-label="{limit} pods"
          aria-pressed={settings.limit == limit}
          on.click={settings.choose_limit(limit)}
        >
          "{limit}"
        </button>
      }
    </div>
  </div>
}

view Reading(label: Str, figure: Str, past: [F64], out_of: Int? = none) {
  <div>
    <dt>{label}</dt>
    <dd>
      <svg viewBox="0 -1 {readings.history_size} 32" preserveAspectRatio="none" aria-hidden="true">
        <polyline points={sparkline(past)}/>
      </svg>
      <b>
        {figure}
        if out_of is some(most) { <small>" of {most.with_commas()}"</small> }
      </b>
    </dd>
  </div>
}

// The latest value is at the right, and the highest at the top.
fn sparkline(values: [F64]) -> Text {
  var highest = 0.01, points = ""
  for value in values { highest = max(highest, value) }
  for k, value in values {
    points.add(
      "{readings.history_size - values.size + k},{(30 - 30 * value / highest).to_fixed(1)} "
    )
  }

  points
}
