// What each pod is doing now. The traffic settles a run before all of its pods have got to the
// link, so this holds each pod's part in it until its time comes.
import ./rules/leg { Leg }
import ./rules/pod { Tick }
import ./rules/run { Run }
import ./rules/logbook { turnaround_ticks }

// A pod starts to turn this many cells before a junction. So the picture runs this many ticks
// behind the traffic, which by then has settled where the pod goes next.
pub const turn_cells = 18

// A pod's last ride has to leave the picture before its next trip starts.
expect turn_cells < turnaround_ticks

// A pod in another's slipstream meets this share of the drag that it would meet alone.
const slipstream_drag = 0.3

// One pod's part in a run. `before` is how it came to this link, unless its trip starts here.
pub data Ride {
  leg: Leg,
  seat: Size,
  train_size: Size,
  is_new_train: Bool,
  before: Approach? = none,
}

pub data Approach { link: Size, lane: Size, seat: Size, train_size: Size }

// Sums over the pods that are out. `waited` includes each one's wait on its present link.
pub data Totals { pods: Int = 0, followers: Int = 0, train_sizes: Int = 0, waited: Int = 0 }

data Changes { starting: List<Ride> = [], ending: List<Size> = [] }

// `rides` has an item for each pod, which is none while it's in the depot. `clear_from` has one for
// each link, and says when the last pod that's been booked on it will have left.
pub type Fleet {
  pub readonly rides: List<Ride?> = [],
  pub readonly clear_from: List<Tick> = [],
  pub readonly totals: Totals = Totals {},
  calendar: Map<Tick, Changes> = Map(),
}

pub fn Fleet.new() -> Fleet { Fleet {} }

pub fn Ride.is_last(self) -> Bool { @leg.is_last() }

pub fn Fleet.schedule(edit self, run: Run) {
  @clear_from.grow_to(run.link + 1, 0)
  for seat, leg in run.legs {
    ride = Ride { leg, seat, train_size: run.legs.size, is_new_train: run.is_new }
    arrival = leg.pod.due + leg.wait + leg.length + turn_cells
    @clear_from[run.link] = max(@clear_from[run.link], arrival)
    if ride.is_last() {
      @calendar.get_or_insert(arrival, Changes {}).ending.push(leg.pod.id)
    }

    @calendar.get_or_insert(leg.pod.due, Changes {}).starting.push(ride)
  }
}

// Returns the pods that begin a ride in this tick.
pub fn Fleet.advance(edit self, now: Tick) -> List<Size> {
  Changes { starting, ending } = @calendar.swap_remove(now) else return []
  for id in ending {
    if @rides[id].take() is some(last) { @totals.add(last, -1) }
  }

  started = starting.map(ride => ride.leg.pod.id)
  for ride in take starting { @start(ride) }
  started
}

fn Fleet.start(edit self, take ride: Ride) {
  id = ride.leg.pod.id
  @rides.grow_to(id + 1, none)
  if @rides[id] is some(last) {
    @totals.add(last, -1)
    ride.before = Approach {
      link: last.leg.pod.course.link,
      lane: last.leg.lane,
      seat: last.seat,
      train_size: last.train_size,
    }
  }

  @totals.add(ride, 1)
  @rides[id] = ride
}

fn Totals.add(edit self, ride: Ride, sign: Int) {
  @pods += sign
  if ride.seat > 0 { @followers += sign }
  @train_sizes += sign * ride.train_size
  @waited += sign * (ride.leg.pod.waited + ride.leg.wait)
}

fn Totals.for_each_pod(self, total: Int) -> F64 { F64(total) / F64(max(@pods, 1)) }

// The share of the drag that's saved, compared with every pod traveling alone.
pub fn Totals.drag_saved(self) -> F64 { @for_each_pod(@followers) * (1 - slipstream_drag) }

// The length of the train that the average pod is in.
pub fn Totals.typical_train(self) -> F64 { @for_each_pod(@train_sizes) }

pub fn Totals.average_wait(self) -> F64 { @for_each_pod(@waited) }
