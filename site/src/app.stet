// The page.
import browser
import gpu
import graphics
import shading { Camera2d, vec2 }
import ./map/layouts { Layout }
import ./picture/lens { Lens }
import ./picture/scene { Scene }
import ./world { World }

var screen: HTMLCanvasElement? = none
var has_gpu: Bool? = none

// A browser may take its GPU away, as after a long sleep, and then have none for a while.
task find_gpu {
  loop {
    @has_gpu = await gpu.start()
    if @has_gpu == true {
      await gpu.lost()
      @has_gpu = none
    }

    await sleep(2s)
  }
}

task play {
  run while @has_gpu == true and @screen is some(canvas)

  scene = Scene.of(World(Layout.metropolis.build(), 0))
  loop {
    _ = await Window.next_frame()
    graphics.resize_to_display(canvas)
    size = vec2(F32(canvas.width), F32(canvas.height)) / 2
    scene.draw(canvas, Lens {
      camera: Camera2d { top_left: size / -2, size },
      pixel: 0.5,
      dot: 0.5,
    })
  }
}

view Page() {
  <main>
    <canvas
      role="img"
      aria-label="A web of guideways at night"
      on.mount={@screen = element}
    ></canvas>
    if @has_gpu == false { <p>"This page needs WebGPU."</p> }
  </main>
}
