// Riding along with one pod, which the camera follows until its trip ends.
import shading { Vec2, rgb, white }
import widgets/toasts
import ./camera { closest_zoom }
import ./fleet { Ride }
import ./map/web { closest }
import ./picture/marks { Mark }
import ./picture/motion { Instant, Motion }
import ./viewpoint
import ./world { World, seconds_in }

pub const riding_zoom: F32 = 6
pub const ring_radius: F32 = 11
const route_color = rgb(0.16, 0.24, 0.45)

// A tap picks a pod that's within this many CSS pixels.
const finger_reach: F32 = 40

// `waited` is how many ticks the pod has stood still so far. It's joining until it reaches its
// place in a new train.
pub data Passenger { ride: Ride, at: Vec2, waited: Int, is_joining: Bool, is_waiting: Bool }

pub var passenger: Passenger? = none

pub fn Passenger.find(world: World, id: Size, now: Instant) -> Passenger? {
  ride = try world.fleet.rides[id]
  since_berth = ride.since_berth(world.traffic.now)
  Passenger {
    ride,
    at: Motion.of(ride, world.web).pose(now).at,
    waited: ride.time_stood(world.traffic.now),
    is_joining: ride.is_new_train and since_berth < 0,
    is_waiting: 0 <= since_berth < ride.leg.wait,
  }
}

pub fn board_near(place: Vec2, world: World, now: Instant) {
  nearest = closest(world.fleet.rides.size, finger_reach / viewpoint.camera.zoom, id => {
    (Motion.of(try world.fleet.rides[id], world.web).pose(now).at - place).length()
  })

  @passenger = if nearest is some(id) { Passenger.find(world, id, now) } else { none }
  if @passenger is not none { viewpoint.zoom_to(max(viewpoint.goal.zoom, riding_zoom)) }
}

pub fn get_off() { @passenger = none }

// Call this after every tick, since a pod may set out on another trip before the next frame.
pub fn notice_arrival(world: World) {
  leg = @passenger?.ride.leg else return
  if world.fleet.rides[leg.pod.id] is not none { return }
  waited = seconds_in(F64(leg.pod.waited + leg.wait))
  toasts.show("Your pod has arrived. It waited {waited.to_fixed(1)} s in all.")
  get_off()
}

pub fn keep_up(world: World, now: Instant) {
  before = @passenger else return
  @passenger = Passenger.find(world, before.ride.leg.pod.id, now)
  moved = @passenger else return

  // There's room for the largest ring, so that zooming doesn't move the pod.
  viewpoint.track(before.at, moved.at, ring_pixels(closest_zoom))
}

// The ring's radius in CSS pixels. From close up it's a cell, so as to go round the pod.
fn ring_pixels(zoom: F32) -> F32 { max(ring_radius, zoom) }

// A ring round the pod, and a line along the rest of its route.
pub fn overlay(world: World) -> List<Mark> {
  followed = @passenger else return []
  pod = followed.ride.leg.pod
  var shown: List<Mark> = [
    marks.ring(followed.at, ring_pixels(viewpoint.camera.zoom) / viewpoint.camera.zoom, white),
    marks.ring(world.web.junctions[pod.destination].at, 14, route_color),
  ]

  for link in world.routes.path(pod.course.link, pod.destination) {
    arc = world.web.links[link].arc
    shown.append(
      marks.line(List.filled_by(25, k => arc.point(arc.length * F32(k) / 24)), route_color)
    )
  }

  shown
}
