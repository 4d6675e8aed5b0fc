// A web of circles that touch. Wherever two meet, a train can go on round one or swing onto the
// other, so it winds across the map without ever turning a corner.
import math { tau }
import shading { Vec2, direction, mix, modulo, random, sqrt, vec2 }
import ./arc { Arc }
import ./web { Web }

const circle_count = 84

// Circles that don't touch stay this many cells apart.
const clearance: F32 = 8

// Each arc is flattened by this many radians, so that the branches of a fork soon draw apart.
const flattening: F32 = 0.17

data Circle { center: Vec2, radius: F32, junctions: List<Size> = [] }

// A place for a new circle, where it touches two others.
data Nook { center: Vec2, neighbors: [Size; 2] }

pub fn eddies() -> Web {
  var web = Web()
  first = web.add_junction(Vec2.zero())
  var circles: List<Circle> = [
    Circle { center: direction(1) * 125, radius: 125, junctions: [first] },
    Circle { center: direction(1) * -100, radius: 100, junctions: [first] },
  ]

  while circles.size < circle_count {
    add_circle(edit web, edit circles, mix(92, 165, random(circles.size).powi(2)))
  }

  for circle in circles { add_rim(edit web, circle) }
  web
}

// The circle goes as near to the middle as it can, in an oval that suits a wide screen.
fn add_circle(edit web: Web, edit circles: List<Circle>, radius: F32) {
  nook = nooks(circles, radius).min_by(it => (it.center * vec2(1, 1.6)).length().to_int_clamped())
    else panic("there's always room on the outside")
  var circle = Circle { center: nook.center, radius }
  for neighbor in nook.neighbors {
    toward = (circles[neighbor].center - circle.center).normalize_or_zero()
    junction = web.add_junction(circle.center + toward * radius)
    circles[neighbor].junctions.push(junction)
    circle.junctions.push(junction)
  }

  circles.push(circle)
}

fn nooks(circles: [Circle], radius: F32) -> List<Nook> {
  var found = List<Nook>()
  for i, a in circles {
    for j, b in circles {
      center = touching_both(a, b, radius) else continue
      too_near = circles.count(it => (it.center - center).length() < it.radius + radius + clearance)
      if too_near == 2 { found.push(Nook { center, neighbors: [i, j] }) }
    }
  }

  found
}

// The center of a circle that touches both, on the right of the line from a to b.
fn touching_both(a: Circle, b: Circle, radius: F32) -> Vec2? {
  (from_a, from_b) = (a.radius + radius, b.radius + radius)
  apart = (b.center - a.center).length()
  if apart == 0 or apart >= from_a + from_b { return none }
  along = (apart * apart + from_a * from_a - from_b * from_b) / (2 * apart)
  a.center + vec2(along, sqrt(max(from_a * from_a - along * along, 0)))
    .rotate((b.center - a.center) / apart)
}

fn add_rim(edit web: Web, circle: Circle) {
  stops = circle.junctions.sorted_by(
    it => (circle.angle_of(web.junctions[it].at) * 1000).to_int_clamped()
  )
  for k, from in stops {
    to = stops[(k + 1) % stops.size]
    (start, end) = (web.junctions[from].at, web.junctions[to].at)
    sweep = modulo(circle.angle_of(end) - circle.angle_of(start), F32(tau))
    web.connect(from, Arc.bent(start, end, sweep / 2 - flattening).middle, to)
  }
}

fn Circle.angle_of(self, place: Vec2) -> F32 { (place.y - @center.y).atan2(place.x - @center.x) }
