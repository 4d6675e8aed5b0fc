// Runs the world, and draws it on each frame.
import browser
import gpu
import graphics
import shading { vec2 }
import ./camera { Camera }
import ./map/layouts { Layout }
import ./picture/motion { Instant }
import ./picture/scene { Scene }
import ./world { World, ticks_per_second }

// The world has run this long before its first frame, so that it opens with trains on it.
pub const head_start_ticks = 1100

pub var has_gpu: Bool? = none

// A browser may take its GPU away, as after a long sleep, and then have none for a while.
task find_gpu {
  loop {
    @has_gpu = await gpu.start()
    if @has_gpu == true {
      await gpu.lost()
      @has_gpu = none
    }

    await sleep(2s)
  }
}

// `unspent` is how much of the next tick has passed. The world outlasts a lost GPU, but its scene
// doesn't.
type Stage { world: World, scene: Scene? = none, unspent: F64 = 0 }

pub fn play(canvas: HTMLCanvasElement) {
  await until @has_gpu == true
  var stage = Stage { world: World(Layout.eddies.build(), 20 * ticks_per_second) }
  stage.advance(head_start_ticks)
  var last_frame = await Window.next_frame()
  loop {
    now = await Window.next_frame()

    // A hidden tab gets no frames, so the gap is limited.
    seconds = min(now - last_frame, 250) / 1000
    last_frame = now
    stage.advance(seconds * ticks_per_second)
    if @has_gpu == true { stage.draw(canvas) } else { stage.scene = none }
  }
}

fn Stage.advance(edit self, ticks: F64) {
  @unspent += ticks
  while @unspent >= 1 {
    moved = @world.step()
    if edit @scene is some(scene) { scene.pods.notice(moved) }
    @unspent -= 1
  }
}

fn Stage.now(self) -> Instant { Instant(@world.traffic.now, F32(@unspent)) }

fn Stage.draw(edit self, canvas: HTMLCanvasElement) {
  graphics.resize_to_display(canvas)
  lens =
    Camera { window: vec2(F32(canvas.client_width), F32(canvas.client_height)) }.lens(canvas.width)
  now = @now()
  if @scene is none { @scene = Scene.of(@world) }
  if edit @scene is some(scene) { scene.draw(canvas, @world, now, lens) }
}
