// Runs the world, and draws it on each frame.
import browser
import graphics
import ./desk
import ./device
import ./grip { Tap }
import ./hand
import ./map/guideway { Guideway }
import ./map/web { Web }
import ./picture/motion { Instant }
import ./picture/scene { Scene }
import ./readings
import ./ride_along
import ./rules/party { Limit }
import ./settings
import ./tempo { Tempo }
import ./viewpoint
import ./world { World }

// The world has run this long before its first frame, so that it opens with trains on it.
pub const head_start_ticks = 1100

pub var is_hurrying = false

// `opening`, `followed`, `notch` and `limit` are the web, its guideways, the dial and the longest
// train as they were in the last frame. The world outlasts a lost GPU, but its scene doesn't.
type Stage {
  opening: Int,
  followed: Set<Guideway>,
  notch: settings.Notch,
  limit: Limit,
  world: World,
  scene: Scene? = none,
  tempo: Tempo = Tempo(),
}

pub fn play(canvas: HTMLCanvasElement) {
  viewpoint.resize(canvas.client_width, canvas.client_height)
  await until device.has_gpu == true and desk.openings > 0
  viewpoint.resize(canvas.client_width, canvas.client_height)

  var stage = start_web(is_first: true)
  for _ in 0..head_start_ticks { stage.tick() }
  var last_frame = await Window.next_frame()
  loop {
    now = await Window.next_frame()

    // A hidden tab gets no frames, so the gap is limited.
    seconds = min(now - last_frame, 250) / 1000
    last_frame = now
    if stage.opening != desk.openings { stage = start_web() }
    stage.follow_settings()
    stage.follow_plan()
    for tap in hand.take_taps() { stage.carry_out(tap) }
    for _ in 0..stage.tempo.pass(seconds, settings.pace.speed) { stage.tick() }
    @is_hurrying = stage.tempo.is_hurrying()
    readings.notice_frame(stage.world)
    viewpoint.resize(canvas.client_width, canvas.client_height)
    ride_along.keep_up(stage.world, stage.now())
    viewpoint.glide(seconds)
    if device.has_gpu == true { stage.draw(canvas) } else { stage.scene = none }
  }
}

// Starts the page afresh on the web that's open. Only the first has a head start, so any other is
// hurried.
fn start_web(is_first: Bool = false) -> Stage {
  readings.clear_history()
  ride_along.get_off()
  viewpoint.show_opened(desk.source, desk.draft.plan, is_first)
  var stage = Stage()
  if not is_first { stage.hurry_to_settle() }
  stage
}

fn Stage.new() -> Stage {
  // The desk's plan won't do for a ready-made web. A plan doesn't keep the numbers of the
  // junctions, by which trips are drawn, and a world that's given one counts as edited and finds
  // its routes only a few at a time.
  web = if desk.source is :ready_made(layout) { layout.build() } else { Web() }
  var stage = Stage {
    opening: desk.openings,
    followed: web.guideways(),
    notch: settings.notch,
    limit: settings.limit,
    world: World(web),
  }

  stage.follow_plan()
  stage
}

fn Stage.follow_settings(edit self) {
  if @notch == settings.notch and @limit == settings.limit { return }
  @notch = settings.notch
  @limit = settings.limit
  @hurry_to_settle()
}

// A blank map has nothing to settle.
fn Stage.hurry_to_settle(edit self) {
  if not @world.web.links.is_empty() { @tempo.hurry() }
}

fn Stage.follow_plan(edit self) {
  if @followed == desk.draft.plan.guideways { return }
  @world.follow(desk.draft.plan)
  @followed = desk.draft.plan.guideways
}

fn Stage.carry_out(edit self, tap: Tap) {
  match tap {
    :pick(place) => ride_along.board_near(place, @world, @now())
    :toggle_crowd(place) => {
      @world.toggle_crowd(place)
      @tempo.hurry()
    }
  }
}

fn Stage.tick(edit self) {
  // Every run that's settled goes by the patience that the dial is set to at that moment.
  claim every k, run in @world.fleet.runs {
    k < old @world.fleet.runs.size or run.patience == old settings.patience
  }

  // Nor does it have more pods than the longest train that's chosen at that moment.
  claim every k, run in @world.fleet.runs {
    k < old @world.fleet.runs.size or run.legs.size <= old settings.limit
  }

  moved = @world.step(settings.patience, settings.limit)
  if edit @scene is some(scene) { scene.notice(@world, moved) }
  readings.notice_tick(@world)
  ride_along.notice_arrival(@world)
}

fn Stage.now(self) -> Instant { Instant(@world.traffic.now, F32(@tempo.unspent)) }

fn Stage.draw(edit self, canvas: HTMLCanvasElement) {
  graphics.resize_to_display(canvas)
  lens = viewpoint.camera.lens(canvas.width)
  now = @now()
  if @scene is none { @scene = Scene.of(@world) }
  if edit @scene is some(scene) {
    scene.draw(canvas, @world, now, lens, hand.overlay() + ride_along.overlay(@world))
  }
}
