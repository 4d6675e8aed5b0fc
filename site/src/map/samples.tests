// Small webs and random strokes for tests.
import random
import shading { Vec2, direction, vec2 }
import ./guideway { Guideway }
import ./plan { Plan }
import ./sketch
import ./web { Web }

// The guideways are straight, and the nth runs forward along link 2n.
pub fn sample_web(places: [Vec2], guideways: [(Size, Size)]) -> Web {
  var web = Web()
  for place in places { _ = web.add_junction(place) }
  for (from, to) in guideways { web.connect(from, places[from].mix(places[to], 0.5), to) }
  web
}

// Two branches merge, share a trunk and fork again. The way to 4 is straight on.
//
//     0 \
//        2 -- 3 -- 4
//     1 /      \ 5
pub fn merge_and_fork() -> Web {
  sample_web(
    [vec2(-80, -60), vec2(-80, 60), vec2(0, 0), vec2(200, 0), vec2(300, 0), vec2(280, 60)],
    [(0, 2), (1, 2), (2, 3), (3, 4), (3, 5)],
  )
}

pub fn straight(from_x: F32, from_y: F32, to_x: F32, to_y: F32) -> Guideway {
  Guideway(vec2(from_x, from_y), vec2(to_x, to_y), 0)
}

// Short guideways in rows, no two of which share a junction.
pub fn rungs(count: Size) -> List<Guideway> {
  List.filled_by(count, k => {
    (x, y) = (F32(k % 40 * 105 - 2100), F32(k / 40 * 55 - 1500))
    straight(x, y, x + 52, y)
  })
}

// Strokes are crowded into this many cells around the middle of the map, so that they often cross
// near a junction, another crossing or their own ends.
const playground: F32 = 350

pub fn random_place(edit rng: random.Rng) -> Vec2 {
  (x, y) = rng.float32_pair()
  (vec2(x, y) * 2 - 1) * playground
}

// A straight line, a zigzag, or a curve that wanders and loops.
pub fn random_stroke(edit rng: random.Rng) -> List<Vec2> {
  var stroke: List<Vec2> = [random_place(edit rng)]
  match rng.below(3) {
    0 => stroke.push(random_place(edit rng))
    1 => for _ in 0..4 { stroke.push(random_place(edit rng)) }
    else => {
      var heading = F32(rng.below(360)), curl: F32 = 0
      for k in 0..rng.below(100) {
        if k % 20 == 0 { curl = F32(rng.float() - 0.5) * 0.6 }
        heading += curl
        stroke.push(stroke[k] + direction(heading) * 10)
      }
    }
  }

  stroke
}

// A grid of five lines each way that fills Blank's opening view, and has 70 guideways.
pub fn small_grid() -> List<List<Vec2>> {
  List.filled_by(5, k => line_across(F32(k) * 140 - 280, 500))
    + List.filled_by(5, k => line_down(F32(k) * 200 - 400, 350))
}

pub fn grid_plan() -> Plan {
  var web = Web()
  for line in small_grid() { expect sketch.draw(edit web, line) == :whole }
  Plan.of(web.guideways()) else panic("the grid breaks a rule")
}

// A grid of 41 lines each way across the whole map, which would have over 3,000 guideways.
pub fn huge_grid() -> List<List<Vec2>> {
  List.filled_by(41, k => line_across(F32(k) * 75 - 1500, 2150))
    + List.filled_by(41, k => line_down(F32(k) * 105 - 2100, 1550))
}

fn line_across(y: F32, reach: F32) -> List<Vec2> { [vec2(-reach, y), vec2(reach, y)] }

fn line_down(x: F32, reach: F32) -> List<Vec2> { [vec2(x, -reach), vec2(x, reach)] }
