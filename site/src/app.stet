// The page.
import browser
import widgets/tooltips { Tooltips }
import ./stage
import ./views/panel { Panel }
import ./views/toolbar { Toolbar }

view Page() {
  <main class="dark">
    <canvas
      role="img"
      aria-label="Pods on a web of guideways at night"
      on.mount={await stage.play(element)}
    ></canvas>
    <Panel/>
    <footer>
      if stage.is_hurrying {
        <p class="hint glass">"Hurrying ahead while the pods settle…"</p>
      }
      <Toolbar/>
    </footer>
    if stage.has_gpu == false {
      <p class="notice glass" role="alert">"This page needs WebGPU."</p>
    }
    <Tooltips/>
  </main>
}
