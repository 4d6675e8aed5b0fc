// What the pod that's being followed is up to.
import icons { Icon }
import ../ride_along { Passenger }
import ../settings
import ../world { seconds_in }

pub view PodCard(passenger: Passenger) {
  pod = passenger.ride.leg.pod

  <aside class="pod-card glass" aria-label="Your pod">
    <header>
      <h2>"Pod {(pod.id + 1).with_commas()}"</h2>
      <button class="ghost icon small" aria-label="Stop following" on.click={ride_along.get_off()}>
        <Icon name={icons.x}/>
      </button>
    </header>
    <p>{describe(passenger)}</p>
    <p class="muted">"{pod.course.links_left.with_noun("junction", "junctions")} to go"</p>
    <progress
      aria-label="Patience used"
      max={max(settings.patience, 1)}
      value={passenger.waited}
    ></progress>
    <p class="muted">{describe_wait(passenger.waited, settings.patience)}</p>
  </aside>
}

fn describe(passenger: Passenger) -> Text {
  ride = passenger.ride
  if passenger.is_joining { return "Joining a train of {ride.train_size}" }
  if passenger.is_waiting { return "Waiting for a train of {ride.train_size} to fill" }
  if ride.train_size == 1 { return "Traveling alone" }
  if ride.seat == 0 { return "Leading a train of {ride.train_size}" }
  "Number {ride.seat + 1} in a train of {ride.train_size}"
}

fn describe_wait(waited: Int, patience: Size) -> Text {
  so_far = "Waited {seconds_in(F64(waited)).to_fixed(1)} s"
  if waited > patience { return "{so_far}, agreed to before the dial went down" }
  "{so_far} of {seconds_in(F64(patience))} s"
}

expect describe_wait(45, 30) == "Waited 1.5 s, agreed to before the dial went down"
