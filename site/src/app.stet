// The page.
import browser
import ./stage

view Page() {
  <main>
    <canvas
      role="img"
      aria-label="Pods on a web of guideways at night"
      on.mount={await stage.play(element)}
    ></canvas>
    if stage.has_gpu == false { <p>"This page needs WebGPU."</p> }
  </main>
}
