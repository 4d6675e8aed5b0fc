// A pod on a trip. Time is counted in ticks and distance in cells. A pod is one cell long, and
// either moves one cell in a tick or stands still.

pub type Tick = Int

// What lies ahead of a pod. `link` is the next one that it takes, and `links_left` counts that one
// too.
pub data Course { link: Size, links_left: Size }

// `due` is when the pod gets to the start of its next link, and `waited` is how long it has stood
// still on this trip. `patience` is where the dial was when it last agreed to wait. No method
// changes `id` or `destination`, and other modules can't.
pub type Pod {
  pub readonly id: Size,
  pub readonly destination: Size,
  pub readonly due: Tick,
  pub readonly waited: Size = 0,
  pub readonly patience: Size = 0,
  pub course: Course,
}
  claim @waited <= @patience

pub fn Pod.new(id: Size, destination: Size, course: Course, due: Tick) -> Pod {
  Pod { id, destination, course, due }
}

// Turning the dial down can't undo a wait, so a pod that's already over it just waits no more.
pub spec fn Pod.can_wait(self, ticks: Int, patience: Size) -> Bool {
  ticks == 0 or (ticks > 0 and @waited + ticks <= patience)
}

// The longest that the pod will linger at its next merge. It saves some patience for the merges
// after that, since one pod that has run out keeps its whole train from waiting.
pub fn Pod.allowance(self, patience: Size) -> Size {
  claim @can_wait(result, patience)

  left = max(patience - @waited, 0)
  if @course.links_left <= 2 { left } else { 2 * left / @course.links_left }
}

// Takes the pod to the far end of a link, on which it stands still for `wait` ticks.
pub fn Pod.ride(edit self, length: Size, wait: Size, patience: Size) {
  proved require @can_wait(wait, patience)
  claim @id == old @id and @destination == old @destination and @course == old @course
  claim @waited == old @waited + wait

  // A pod is never made late by anything that isn't counted as waiting.
  claim @due - @waited == old @due - old @waited + length

  if wait > 0 { @patience = patience }
  @waited += wait
  @due += wait + length
}

// How many times a pod is among these, with the same destination, course, time and total wait. If
// that stays the same for every pod, then none was lost, doubled or changed.
pub spec fn tally(pods: [Pod], pod: Pod) -> Int { pods.count(other => other == pod) }
