// Runs the world, and draws it on each frame.
import browser
import graphics
import ./desk
import ./device
import ./grip { Tap }
import ./hand
import ./map/guideway { Guideway }
import ./map/web { Web }
import ./picture/motion { Instant }
import ./picture/scene { Scene }
import ./readings
import ./ride_along
import ./rules/party { Limit }
import ./settings
import ./viewpoint
import ./world { World, ticks_per_second }

// The world has run this long before its first frame, so that it opens with trains on it.
pub const head_start_ticks = 1100

// A change takes about a trip's time to show, so the world then hurries through this many ticks.
const settling_ticks = 1200.0
const most_hurried_ticks_per_second = 240.0

pub var is_hurrying = false

// `opening`, `followed`, `notch` and `limit` are the web, its guideways, the dial and the longest
// train as they were in the last frame, and `unspent` is how much of the next tick has passed. The
// world outlasts a lost GPU, but its scene doesn't.
type Stage {
  opening: Int,
  followed: Set<Guideway>,
  notch: settings.Notch,
  limit: Limit,
  world: World,
  scene: Scene? = none,
  unspent: F64 = 0,
  ticks_to_hurry: F64 = 0,
}

pub fn play(canvas: HTMLCanvasElement) {
  viewpoint.resize(canvas.client_width, canvas.client_height)
  await until device.has_gpu == true and desk.openings > 0
  viewpoint.resize(canvas.client_width, canvas.client_height)
  viewpoint.show_opened(desk.source, desk.draft.plan, is_first: true)

  var stage = Stage()
  stage.advance(head_start_ticks)
  var last_frame = await Window.next_frame()
  loop {
    now = await Window.next_frame()

    // A hidden tab gets no frames, so the gap is limited.
    seconds = min(now - last_frame, 250) / 1000
    last_frame = now
    stage.follow_settings()
    stage.follow_plan()
    for tap in hand.take_taps() { stage.carry_out(tap) }
    hurried_ticks = stage.hurry(seconds)
    stage.advance(seconds * ticks_per_second * settings.pace.speed + hurried_ticks)
    readings.notice_frame(stage.world)
    viewpoint.resize(canvas.client_width, canvas.client_height)
    ride_along.keep_up(stage.world, stage.now())
    viewpoint.glide(seconds)
    if device.has_gpu == true { stage.draw(canvas) } else { stage.scene = none }
  }
}

fn Stage.new() -> Stage {
  readings.clear_history()
  ride_along.get_off()
  web = if desk.source is :ready_made(layout) { layout.build() } else { Web() }
  var stage = Stage {
    opening: desk.openings,
    followed: web.guideways(),
    notch: settings.notch,
    limit: settings.limit,
    world: World(web),
  }

  stage.follow_plan()
  stage
}

fn Stage.follow_settings(edit self) {
  if @opening == desk.openings and @notch == settings.notch and @limit == settings.limit { return }
  if @opening != desk.openings {
    self = Stage()
    viewpoint.show_opened(desk.source, desk.draft.plan)
  }

  @notch = settings.notch
  @limit = settings.limit
  if not @world.web.links.is_empty() { @ticks_to_hurry = settling_ticks }
}

fn Stage.follow_plan(edit self) {
  if @followed == desk.draft.plan.guideways { return }
  @world.follow(desk.draft.plan)
  @followed = desk.draft.plan.guideways
}

fn Stage.carry_out(edit self, tap: Tap) {
  match tap {
    :pick(place) => ride_along.board_near(place, @world, @now())
    :toggle_crowd(place) => {
      @world.toggle_crowd(place)
      @ticks_to_hurry = settling_ticks
    }
  }
}

// The extra ticks for this frame, which tail off gently. Someone who has slowed the world down
// doesn't want it hurried.
fn Stage.hurry(edit self, seconds: F64) -> F64 {
  if settings.pace.speed < 1 or @ticks_to_hurry < 1 { @ticks_to_hurry = 0 }
  ticks = min(@ticks_to_hurry * 1.5, most_hurried_ticks_per_second) * seconds
  @ticks_to_hurry -= ticks
  show_hurry(@ticks_to_hurry > 10)
  ticks
}

fn show_hurry(is_shown: Bool) { @is_hurrying = is_shown }

fn Stage.advance(edit self, ticks: F64) {
  @unspent += ticks
  while @unspent >= 1 {
    @tick()
    @unspent -= 1
  }
}

fn Stage.tick(edit self) {
  // Every run that's settled goes by the patience that the dial is set to at that moment.
  claim every k, run in @world.fleet.runs {
    k < old @world.fleet.runs.size or run.patience == old settings.patience
  }

  // Nor does it have more pods than the longest train that's chosen at that moment.
  claim every k, run in @world.fleet.runs {
    k < old @world.fleet.runs.size or run.legs.size <= old settings.limit
  }

  moved = @world.step(settings.patience, settings.limit)
  if edit @scene is some(scene) { scene.notice(@world, moved) }
  readings.notice_tick(@world)
  ride_along.notice_arrival(@world)
}

fn Stage.now(self) -> Instant { Instant(@world.traffic.now, F32(@unspent)) }

fn Stage.draw(edit self, canvas: HTMLCanvasElement) {
  graphics.resize_to_display(canvas)
  lens = viewpoint.camera.lens(canvas.width)
  now = @now()
  if @scene is none { @scene = Scene.of(@world) }
  if edit @scene is some(scene) {
    scene.draw(canvas, @world, now, lens, hand.overlay() + ride_along.overlay(@world))
  }
}
