import random
import shading { direction, vec2 }
import ./inspection { guideways_of, unjoined_crossings }
import ./layouts { Layout }
import ./samples { random_place, random_stroke, rungs, straight }
import ./sketch

fn is_allowed(guideways: [Guideway]) -> Bool { Plan.of(Set.of(guideways)) is not none }

test "each ready-made web keeps the rules, and is built again just as it was" {
  set_time_limit(120s)
  web = each(Layout.all).build()
  plan = Plan.of(web.guideways()) else panic("it breaks a rule")
  again = plan.build()
  expect again.links.map(it => it.arc) == web.links.map(it => it.arc)
  expect again.links.map(it => again.junctions[it.to].at)
    == web.links.map(it => web.junctions[it.to].at)
  expect again.junctions.size == web.junctions.size
}

test "a plan holds 2,000 guideways, and no more" {
  set_time_limit(120s)
  expect is_allowed(rungs(2000)) and not is_allowed(rungs(2001))
}

test "junctions have to be 50 cells apart" {
  first = straight(0, 0, 100, 0)
  expect is_allowed([first, straight(150, 0, 300, 0)]) and is_allowed([straight(0, 0, 50, 0)])
  expect not is_allowed([first, straight(F32(each(100.01, 110.0, 149.0)), 0, 300, 0)])
  expect not is_allowed([straight(0, 0, F32(each(0, 10, 49)), 0)])
}

test "guideways meet only at a junction that they share" {
  across = straight(-100, 0, 100, 0)
  expect is_allowed([across, straight(100, 0, 0, 60), Guideway(vec2(-100, 0), vec2(100, 0), 1)])
  expect not is_allowed([across, straight(0, -100, 0, 100)])

  // These end on it, run along it, are the same but backward, and come round to cross it.
  expect not is_allowed([across, straight(0, 0, 0, 100)])
  expect not is_allowed([across, straight(100, 0, -200, 0)])
  expect not is_allowed([across, straight(100, 0, -100, 0)])
  expect not is_allowed([across, Guideway(vec2(100, 0), vec2(0, -60), 1.5)])
}

test "a guideway has to be on the map, and made of numbers" {
  expect is_allowed([straight(-2150, 1550, 2150, 1550)])
  expect not is_allowed([straight(0, 0, 2240, 0)])
  expect not is_allowed([Guideway(vec2(-500, 1550), vec2(500, 1550), -1)])

  odd = each(F32.nan(), F32.infinity(), 1e30)
  expect not is_allowed([straight(odd, 0, 100, 0)]) and not is_allowed([straight(0, 0, 100, odd)])
  expect not is_allowed([Guideway(vec2(0, 0), vec2(100, 0), odd)])
}

test "a crossing is found wherever a look from outside finds one, and seldom elsewhere" {
  set_time_limit(120s)
  var rng = random.new(1), crossed = 0, near_misses = 0
  for _ in 0..2000 {
    pair = List.filled_by(2, k => {
      (from, heading) = (random_place(edit rng) / 2, direction(F32(rng.below(360))))
      Guideway(from, from + heading * F32(60 + rng.below(300)), F32(rng.float() * 5 - 2.5))
    })

    var web = Web()
    for guideway in pair { web.add(guideway) }
    ends = web.junctions.map(it => it.at)
    is_crowded = ends[..2].any(a => ends[2..].any(b => (a - b).length() < 49.5))
    if is_crowded or unjoined_crossings(web) != [] {
      expect not is_allowed(pair)
      crossed += 1
    } else if not is_allowed(pair) {
      near_misses += 1
    }
  }

  expect 400 < crossed < 1600 and near_misses < 5
}

test "whatever the pencil and the eraser leave keeps the rules" (layout: Layout, seed: u32) {
  set_time_limit(300s)
  var web = layout.build(), rng = random.new(seed)
  for _ in 0..12 {
    if rng.chance(0.3) { _ = sketch.erase(edit web, [random_place(edit rng)], 40) }

    // Half of the strokes run off a corner of the map.
    corner = half_size * F32(rng.below(2))
    expect sketch.draw(edit web, random_stroke(edit rng).map(it => it + corner)) != :map_full
  }

  expect Plan.of(web.guideways())?.guideways.size == guideways_of(web).size
}
