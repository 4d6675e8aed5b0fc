// Notes where pods really go, and judges each train's order by that, without asking the routes.
import ./fleet { Ride }
import ./map/web { Web }
import ./rules/pod { Tick }
import ./world { World }
import ./worlds { TrainName, train_of }

// A pod came to a link at the tick `due`, and turned through `angle` to get onto it.
data Turn { link: Size, due: Tick, angle: F32 }

// The links that a pod has taken on one trip.
type Outing = List<Turn>

// A pod's place in a new train. The train's link is the one at `stage` in the pod's outing.
data Seat { number: Size, outing: Size, stage: Size }

// `changes` has the ticks at which the web changed.
pub type Outings {
  all: List<Outing> = [],
  latest: Map<Size, Size> = Map(),
  trains: Map<TrainName, List<Seat>> = Map(),
  changes: List<Tick> = [],
}

pub fn Outings.new() -> Outings { Outings {} }

pub fn Outings.note_change(edit self, now: Tick) { @changes.push(now) }

pub fn Outings.note_ride(edit self, ride: Ride, web: Web) {
  pod = ride.leg.pod
  if ride.before is none {
    @latest[pod.id] = @all.size
    @all.push([])
  }

  outing = @latest[pod.id]
  if ride.is_new_train {
    @trains.get_or_insert(train_of(ride), [])
      .push(Seat { number: ride.seat, outing, stage: @all[outing].size })
  }

  angle: F32 = if ride.before is some(it) { web.turn_angle(it.link, pod.course.link) } else { 0 }
  @all[outing].push(Turn { link: pod.course.link, due: pod.due, angle })
}

// How many trains have coupled, and how many of them weren't in the order that their pods left in.
// Every pod has to have arrived.
pub fn Outings.judge(self, world: World) -> (Int, Int) {
  wrong = @trains.count((_, seats) => {
    // After a change, new routes are found for at least one junction in each tick. And a train is
    // made up when its first pod comes to the link.
    formed = seats.map(seat => @all[seat.outing][seat.stage].due).min() else panic("an empty train")
    rerouted = @changes.first_where(tick => tick + world.web.junctions.size >= formed)
    not @peels(seats.sorted_by(seat => seat.number), 1, rerouted)
  })

  (@trains.size, wrong)
}

// Whether these pods, which all take one link, part in order at its end and at each junction after.
// That's judged at a train's first junction whatever happens, and then until the routes change.
fn Outings.peels(self, seats: [Seat], depth: Size, rerouted: Tick?) -> Bool {
  if seats.size == 1 { return true }
  if depth > 1 and rerouted is some(tick) {
    if seats.any(seat => @all[seat.outing][seat.stage + depth - 1].due >= tick) { return true }
  }

  turns = seats.map(seat => @all[seat.outing].get(seat.stage + depth))
  exits = turns.map(turn => turn?.link)
  var start = 0
  for end in 1..=exits.size {
    if end < exits.size and exits[end] == exits[start] { continue }
    if exits[end..].has(exits[start]) { return false }
    if end < exits.size and sharpness(turns[end]) < sharpness(turns[start]) { return false }

    if exits[start] is not none and not @peels(seats[start..end], depth + 1, rerouted) {
      return false
    }

    start = end
  }

  true
}

// Getting off counts as sharper than any turn.
fn sharpness(turn: Turn?) -> F32 { turn?.angle else 4 }
