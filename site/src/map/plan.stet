// A web's open guideways, and the rules that they keep. This is what's drawn on, undone and saved.
import shading { Vec2 }
import ./arc { sharpest_bend }
import ./guideway as guideways { Guideway, Spot }
import ./layouts { half_size }
import ./survey { shortest_guideway }
import ./web { Web, most_guideways }

// These are all in cells. A guideway may stray this far off the map, as it may from a stroke.
const overhang: F32 = 80

// Junctions are `shortest_guideway` apart, to the nearest cell.
const least_spacing = shortest_guideway - 0.5

// Guideways that come this close touch, which they may only near a junction that they share.
const touching: F32 = 0.1
const junction_reach: F32 = 3

pub type Plan { pub readonly guideways: Set<Guideway> = Set() }
  claim keep_the_rules(@guideways)

pub spec fn keep_the_rules(guideways: Set<Guideway>) -> Bool {
  guideways.size <= most_guideways and every one in guideways {
    is_on_map(one) and every other in guideways { one == other or not clash(one, other) }
  }
}

pub fn Plan.new() -> Plan { Plan {} }

pub fn Plan.of(guideways: Set<Guideway>) -> Plan? {
  claim (result is not none) == keep_the_rules(guideways)
  claim if result is some(plan) { identical(plan.guideways, guideways) }

  Plan().revised(guideways)
}

// The plan that has just these guideways, unless they break a rule. It checks only those that this
// plan lacks, so a small change is quick.
pub fn Plan.revised(self, guideways: Set<Guideway>) -> Plan? {
  claim (result is not none) == keep_the_rules(guideways)
  claim if result is some(plan) { identical(plan.guideways, guideways) }

  if guideways.size > most_guideways { return none }
  added = guideways.filter(it => not @guideways.has(it))
  if not added.all(it => is_on_map(it)) { return none }
  if added.any(one => guideways.any(other => one != other and clash(one, other))) { return none }
  Plan { guideways }
}

// Leaves out every guideway but these.
pub fn Plan.keeping(self, kept: Set<Guideway>) -> Plan {
  Plan { guideways: @guideways.filter(it => kept.has(it)) }
}

pub fn Plan.build(self) -> Web {
  claim result.open_guideways() == @guideways.size

  var web = Web()
  web.add_all(@guideways)
  web
}

// The corners of the smallest box that holds every guideway's center line.
pub fn Plan.bounds(self) -> (Vec2, Vec2)? {
  var box: (Vec2, Vec2)? = none
  for guideway in @guideways {
    for place in outline(guideway) {
      (low, high) = box else (place, place)
      box = (low.min(place), high.max(place))
    }
  }

  box
}

fn outline(guideway: Guideway) -> List<Vec2> {
  arc = guideway.arc()
  List.filled_by(33, k => arc.point(arc.length * F32(k) / 32))
}

// It's false for a guideway that has an infinity or a NaN in it.
fn is_on_map(guideway: Guideway) -> Bool {
  F32.from_bits(guideway.bend).abs() <= sharpest_bend
    and distance(guideway.from, guideway.to) >= least_spacing
    and outline(guideway).all(place => {
      place.x.abs() <= half_size.x + overhang and place.y.abs() <= half_size.y + overhang
    })
}

fn distance(one: Spot, other: Spot) -> F32 { (one.place() - other.place()).length() }

fn clash(one: Guideway, other: Guideway) -> Bool {
  gets_in_the_way(one, other) or gets_in_the_way(other, one)
}

fn gets_in_the_way(one: Guideway, other: Guideway) -> Bool {
  if is_far_from(one, other) { return false }
  crowds(one.from, other) or crowds(one.to, other) or touches(one, other)
}

// A quick test, by a circle round each of them. A bend of up to a right angle stays within half a
// chord of the chord's middle, and the sharpest within about three times that.
fn is_far_from(one: Guideway, other: Guideway) -> Bool {
  [(a, a_radius), (b, b_radius)] = [circle_round(one), circle_round(other)]
  (a - b).length() > a_radius + b_radius + shortest_guideway
}

fn circle_round(guideway: Guideway) -> (Vec2, F32) {
  (from, to) = (guideway.from.place(), guideway.to.place())
  share: F32 = if F32.from_bits(guideway.bend).abs() < 1.57 { 0.5 } else { 1.51 }
  (from.mix(to, 0.5), (to - from).length() * share)
}

fn crowds(junction: Spot, guideway: Guideway) -> Bool {
  [guideway.from, guideway.to].any(
    end => end != junction and distance(end, junction) < least_spacing
  )
}

// Each stride is shorter than the gap to the other guideway, so no crossing is stepped over.
fn touches(one: Guideway, other: Guideway) -> Bool {
  (arc, obstacle) = (one.arc(), other.arc())
  end = arc.length - reach_at(one.to, other)
  var along = reach_at(one.from, other)
  while along <= end {
    gap = obstacle.distance_to(arc.point(along))
    if gap < touching { return true }
    along += gap * 0.9
  }

  false
}

fn reach_at(junction: Spot, other: Guideway) -> F32 {
  if junction == other.from or junction == other.to { junction_reach } else { 0 }
}
