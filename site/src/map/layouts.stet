// Ready-made webs. Each but the blank one has room for the whole fleet.
import math { tau }
import random
import shading { Vec2, direction, noise, sqrt, vec2 }
import ./eddies as circles { eddies }
import ./web { Web }

// Junctions are about this many cells apart.
pub const spacing: F32 = 165

// Every layout fits within this distance of the origin, across and down.
pub const half_size: Vec2 = vec2(2150, 1550)

pub table Layout | label: Str {
  eddies         | "Eddies"
  metropolis     | "Metropolis"
  cobweb         | "Cobweb"
  sunflower      | "Sunflower"
  honeycomb      | "Honeycomb"
  blank          | "Blank"
}

pub fn Layout.build(self) -> Web {
  match self {
    :eddies => eddies()
    :metropolis => join_neighbors(scattered_places(), meander)
    :cobweb => cobweb()
    :sunflower => join_neighbors(sunflower_places(), place => place)
    :honeycomb => join_neighbors(honeycomb_places(), meander)
    :blank => Web()
  }
}

fn is_in_town(place: Vec2) -> Bool {
  (place / vec2(1950, 1250)).length() < 0.85 + noise(place / 700) * 0.2
}

// Pushes the ground about, so that straight lines become gentle curves.
fn meander(place: Vec2) -> Vec2 {
  place + (vec2(noise(place / 300), noise(place / 300 + 40)) - 0.5) * 130
}

fn scattered_places() -> List<Vec2> {
  var rng = random.new(7), places = List<Vec2>()
  for _ in 0..6000 {
    (x, y) = rng.float32_pair()
    place = (vec2(x, y) * 2 - 1) * half_size
    if is_in_town(place) and places.all(other => (other - place).length() > spacing * 0.8) {
      places.push(place)
    }
  }

  places
}

fn sunflower_places() -> List<Vec2> {
  golden_angle: F32 = 2.3999632
  List.filled_by(200, k => direction(F32(k) * golden_angle) * (sqrt(F32(k) + 0.5) * spacing * 0.58))
}

fn honeycomb_places() -> List<Vec2> {
  var places = List<Vec2>()
  for row in -20..=20 {
    for column in -40..=40 {
      // A honeycomb is a grid of triangles with every third corner left out.
      place = vec2(F32(column) + F32(row) / 2, F32(row) * 0.866) * (spacing * 0.82)
      if (column - row) % 3 != 0 and is_in_town(place) { places.push(place) }
    }
  }

  places
}

// Joins each two places that are near each other, unless a third lies between them.
fn join_neighbors(places: [Vec2], warp: fn(Vec2) -> Vec2) -> Web {
  var web = Web()
  for place in places { _ = web.add_junction(warp(place)) }
  for from, start in places {
    neighbors = places.filter(other => (other - start).length() < spacing * 1.7)
    for to, end in places[..from] {
      if (end - start).length() > spacing * 1.7 { continue }
      if neighbors.any(third => lies_between(start, third, end)) { continue }
      web.connect(from, warp(start.mix(end, 0.5)), to)
    }
  }

  web
}

// Seen from `third`, the other two are more than about 75 degrees apart.
fn lies_between(start: Vec2, third: Vec2, end: Vec2) -> Bool {
  (start - third).dot(end - third) < 0.25 * (start - third).length() * (end - third).length()
}

// Rings that sag between spokes. The spokes double in number wherever there's room for more.
fn cobweb() -> Web {
  var web = Web(), inner = List<Size>(), spokes = 6
  for ring in 1..=8 {
    radius = F32(ring) * spacing
    if radius * F32(tau) / F32(spokes) > spacing * 1.6 { spokes *= 2 }
    step = F32(tau) / F32(spokes)
    outer = List.filled_by(spokes, k => web.add_junction(direction(F32(k) * step) * radius))
    for k, junction in outer {
      sag = direction((F32(k) + 0.5) * step) * (radius - 22)
      web.connect(junction, sag, outer[(k + 1) % spokes])
    }

    for k, junction in inner {
      beyond = outer[k * spokes / inner.size]
      web.connect(junction, web.junctions[junction].at.mix(web.junctions[beyond].at, 0.5), beyond)
    }

    inner = outer
  }

  web
}
