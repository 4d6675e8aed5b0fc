// Small webs for tests.
import shading { Vec2, vec2 }
import ./web { Web }

// The guideways are straight, and the nth runs forward along link 2n.
pub fn sample_web(places: [Vec2], guideways: [(Size, Size)]) -> Web {
  var web = Web()
  for place in places { _ = web.add_junction(place) }
  for (from, to) in guideways { web.connect(from, places[from].mix(places[to], 0.5), to) }
  web
}

// Two branches merge, share a trunk and fork again. The way to 4 is straight on.
//
//     0 \
//        2 -- 3 -- 4
//     1 /      \ 5
pub fn merge_and_fork() -> Web {
  sample_web(
    [vec2(-80, -60), vec2(-80, 60), vec2(0, 0), vec2(200, 0), vec2(300, 0), vec2(280, 60)],
    [(0, 2), (1, 2), (2, 3), (3, 4), (3, 5)],
  )
}
