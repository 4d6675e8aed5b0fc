// The page's camera, which a gesture moves at once and anything else moves smoothly.
import browser
import shading { Vec2, exp, vec2 }
import extra/gestures { Motion }
import ./camera as cameras { Area, Camera }
import ./desk { Source }
import ./map/plan { Plan }
import ./picture/guideways { half_width }

// The panel grows by up to this many CSS pixels when it gives advice, as it soon will for a small
// web.
const advice_height: F32 = 48

// Blank opens with a cell to each pixel.
const drawing_zoom: F32 = 1

const footer_controls = ".hint, .toolbar, .zoom > *"

pub var camera = Camera {}
pub var goal = Camera {}

pub fn move(gesture: Motion) {
  @camera.follow(gesture)
  @goal = @camera
}

fn look_at(center: Vec2) { @goal.center = center }

// Moves with something that's being looked at, so that the camera doesn't trail behind it. The card
// and the controls are kept more than `reach` CSS pixels from it.
pub fn track(from: Vec2, to: Vec2, reach: F32) {
  @camera.center += to - from
  @goal.show_at(to, @goal.clear_spot(reach, areas_of(".panel, .pod-card, {footer_controls}")))
}

pub fn zoom_to(zoom: F32) { @goal.zoom = zoom }

pub fn zoom_by(factor: F64) {
  @goal.zoom = @goal.zoom_times(factor)
  if @goal.zoom <= @goal.farthest_zoom() and factor < 1 { look_at(Vec2.zero()) }
}

pub live can_zoom_out = @goal.zoom > @goal.farthest_zoom() or @goal.center != Vec2.zero()

// Chooses the view that a web opens with. The page's first web doesn't glide to it.
pub fn show_opened(source: Source, plan: Plan, is_first: Bool = false) {
  match source {
    :ready_made(:blank) => {
      show_map()
      zoom_to(drawing_zoom)
    }
    // The camera starts close up, among the trains, and is left there.
    :ready_made(_) if is_first => return
    :ready_made(_) => show_map()
    :design(_) | :linked(_) => show_all(plan)
  }

  if is_first { @camera = @goal }
}

fn show_map() {
  zoom_to(@goal.farthest_zoom())
  look_at(Vec2.zero())
}

// Fits a plan's decks into the space that's clear of the controls.
pub fn show_all(plan: Plan) {
  (low, high) = plan.bounds() else return show_map()
  @goal.fit(Area { low: low - half_width, high: high + half_width }, controls())
}

fn controls() -> List<Area> {
  growth: F32 = if document.query_selector(".advice") is none { advice_height } else { 0 }
  areas_of(".panel").map(it => Area { ..it, high: it.high + vec2(0, growth) })
    + areas_of(footer_controls)
}

fn areas_of(selector: Str) -> List<Area> {
  document.query_selector_all(selector).map(element => {
    box = element.get_bounding_client_rect()
    low = vec2(F32(box.x), F32(box.y))
    Area { low, high: low + vec2(F32(box.width), F32(box.height)) }
  })
}

pub fn resize(width: Int, height: Int) {
  window = vec2(F32(max(width, 1)), F32(max(height, 1)))
  @camera.resize(window)
  @goal.resize(window)
}

pub fn glide(seconds: F64) {
  @camera.approach(@goal.center, @goal.zoom, 1 - exp(F32(seconds) * -4))
}
