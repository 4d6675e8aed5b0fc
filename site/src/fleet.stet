// What each pod is doing now. The traffic settles a run before all of its pods have got to the
// link, so this holds each pod's part in it until its time comes.
import ./rules/leg { Leg }
import ./rules/logbook { are_run_in_turn, lead_on, turnaround_ticks }
import ./rules/pod { Tick }
import ./rules/run { Run }

part proofs/fleet

// A pod starts to turn this many cells before a junction. So the picture runs this many ticks
// behind the traffic, which by then has settled where the pod goes next.
pub const turn_cells = 18

// A pod's last ride has to leave the picture before its next trip starts.
expect turn_cells < turnaround_ticks

// A pod in another's slipstream meets this share of the drag that it would meet alone.
const slipstream_drag = 0.3

// One pod's part in a run. `before` is how it came to this link, unless its trip starts here.
// Rides are numbered as they're scheduled.
pub data Ride {
  number: Size,
  leg: Leg,
  seat: Size,
  train_size: Size,
  is_new_train: Bool,
  before: Approach? = none,
}

pub data Approach { link: Size, lane: Size, seat: Size, train_size: Size, level: Int }

// Sums over the pods that are out.
pub data Totals { pods: Int = 0, followers: Int = 0, train_sizes: Int = 0 }

data Changes { starting: List<Ride> = [], ending: List<Size> = [] }

type Calendar = Map<Tick, Changes>

// `rides` has an item for each pod, which is none while it's in the depot. `clear_from` has one for
// each link, and says when the last pod that's been booked on it will have left. `runs` has every
// run that was ever scheduled.
pub type Fleet {
  pub readonly now: Tick = 0,
  pub readonly rides: List<Ride?> = [],
  pub readonly clear_from: List<Tick> = [],
  pub readonly totals: Totals = Totals {},
  pub readonly runs: ProofOnly<List<Run>> = proof_only([]),
  calendar: Calendar = Map(),
  ride_count: Size = 0,
}
  // Each ride is its pod's part in one of the runs, and is under way.
  claim every id, shown in @rides {
    if shown is some(ride) {
      ride.leg.pod.id == id and is_part_of(ride, @runs) and is_under_way(ride.leg, @now)
    }
  }
  // No leg that's under way is left out.
  claim every leg in legs_of(@runs) { not is_under_way(leg, @now) or is_shown(leg, @rides) }
  // The panel's figures count each ride once.
  claim adds_up(@totals, @rides)
  // No link counts as clear before its pods have left it.
  claim every leg in legs_of(@runs) { is_cleared_for(leg, @clear_from) }
  // The calendar has each start and end that's still to come, and nothing else.
  claim has_only(@calendar, @runs)
  claim every leg in legs_of(@runs) { is_in_calendar(leg, @calendar, @now) }

pub spec fn legs_of(runs: [Run]) -> [Leg] { runs.flat_map(run => run.legs) }

pub spec fn is_part_of(ride: Ride, runs: [Run]) -> Bool {
  any run in runs {
    run.legs.get(ride.seat) == ride.leg
      and ride.train_size == run.legs.size
      and ride.is_new_train == run.is_new
  }
}

// A trip's last leg is kept until the picture has caught up with its end.
pub spec fn is_under_way(leg: Leg, now: Int) -> Bool {
  leg.pod.due <= now < leg.end() + (if leg.is_last() { turn_cells } else { 0 })
}

spec fn is_shown(leg: Leg, rides: [Ride?]) -> Bool {
  leg.pod.id < rides.size and rides[leg.pod.id]?.leg == leg
}

spec fn adds_up(totals: Totals, rides: [Ride?]) -> Bool {
  totals.pods == rides.count(it => it is not none)
    and totals.followers == rides.count(it => it is some(ride) and ride.seat > 0)
    and totals.train_sizes == rides.sum(it => it?.train_size else 0)
}

spec fn is_cleared_for(leg: Leg, clear_from: [Tick]) -> Bool {
  clear_from.get(leg.pod.course.link) is some(tick) and tick >= leg.end() + turn_cells
}

pub fn Fleet.new() -> Fleet { Fleet {} }

pub fn Ride.is_last(self) -> Bool { @leg.is_last() }

// A train that's on a higher level passes over one on a lower. A new train takes its leader's
// number, and keeps that from link to link, so that it doesn't change places with another.
pub fn Ride.level(self) -> Int {
  if @before is some(came) and not @is_new_train { came.level } else { @number - @seat }
}

// How many ticks ago the picture showed the pod reach its berth. It's negative until then.
pub fn Ride.since_berth(self, now: Tick) -> Int { now - turn_cells - @leg.pod.due - @leg.berth }

// How long the pod has stood on this trip, as far as the picture has got.
pub fn Ride.time_stood(self, now: Tick) -> Int {
  claim result == @leg.stood_by(now - turn_cells)

  @leg.pod.waited + @since_berth(now).clamp(0, @leg.wait)
}

pub fn Fleet.schedule(edit self, run: Run) {
  proved require every leg in run.legs { leg.pod.due > @now }
  claim @runs == old @runs + [run] and @now == old @now

  @runs = proof_only(@runs + [run])
  @clear_from.grow_to(run.link + 1, 0)
  for seat, leg in run.legs {
    invariant has_only(@calendar, @runs) and run.link < @clear_from.size
    invariant every booked in legs_of(old @runs) + run.legs[..seat] {
      is_in_calendar(booked, @calendar, @now) and is_cleared_for(booked, @clear_from)
    }

    ride = Ride {
      number: @ride_count,
      leg,
      seat,
      train_size: run.legs.size,
      is_new_train: run.is_new,
    }

    @ride_count += 1
    arrival = leg.pod.due + leg.wait + leg.length + turn_cells
    @clear_from[run.link] = max(@clear_from[run.link], arrival)
    if ride.is_last() {
      @calendar.get_or_insert(arrival, Changes {}).ending.push(leg.pod.id)
    }

    @calendar.get_or_insert(leg.pod.due, Changes {}).starting.push(ride)
  }
}

// Moves on by one tick, and returns the pods that begin a ride in it.
pub fn Fleet.advance(edit self) -> List<Size> {
  proved require are_run_in_turn(legs_of(@runs)) and lead_on(legs_of(@runs), @now + 1)
  claim @runs == old @runs and @now == old @now + 1
  claim every leg in legs_of(@runs) { leg.pod.due != @now or result.has(leg.pod.id) }

  @now += 1
  changes = @calendar.swap_remove(@now) else Changes {}
  end_rides(edit @rides, edit @totals, changes.ending)
  start_rides(edit @rides, edit @totals, changes.starting)
  changes.starting.map(ride => ride.leg.pod.id)
}

fn Fleet.time_stood(self) -> Int {
  claim result == @rides.sum(it => it?.leg.stood_by(@now - turn_cells) else 0)

  @rides.sum(it => it?.time_stood(@now) else 0)
}

pub fn Fleet.average_wait(self) -> F64 { @totals.for_each_pod(@time_stood()) }

fn end_rides(edit rides: List<Ride?>, edit totals: Totals, ids: [Size]) {
  proved require adds_up(totals, rides)
  claim adds_up(totals, rides) and rides.size == old rides.size
  claim every id, shown in rides {
    shown == if ids.has(id) { none } else { old rides[id] }
  }

  for id in ids {
    if rides[id].take() is some(last) { totals.add(last, -1) }
  }
}

fn start_rides(edit rides: List<Ride?>, edit totals: Totals, starting: [Ride]) {
  proved require adds_up(totals, rides)
  claim adds_up(totals, rides) and has_started(starting, old rides, rides)

  for done, booked in starting {
    invariant adds_up(totals, rides) and has_started(starting[..done], old rides, rides)

    id = booked.leg.pod.id
    rides.grow_to(id + 1, none)
    var ride = booked
    if rides[id] is some(last) {
      totals.add(last, -1)
      ride.before = Approach {
        link: last.leg.pod.course.link,
        lane: last.leg.lane,
        seat: last.seat,
        train_size: last.train_size,
        level: last.level(),
      }
    }

    totals.add(ride, 1)
    rides[id] = ride
  }
}

fn Totals.add(edit self, ride: Ride, sign: Int) {
  @pods += sign
  if ride.seat > 0 { @followers += sign }
  @train_sizes += sign * ride.train_size
}

fn Totals.for_each_pod(self, total: Int) -> F64 { F64(total) / F64(max(@pods, 1)) }

// The share of the drag that's saved, compared with every pod traveling alone.
pub fn Totals.drag_saved(self) -> F64 { @for_each_pod(@followers) * (1 - slipstream_drag) }

// The length of the train that the average pod is in.
pub fn Totals.typical_train(self) -> F64 { @for_each_pod(@train_sizes) }
