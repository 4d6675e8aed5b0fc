fn pod_with(links_left: Size) -> Pod { Pod(1, 7, Course { link: 0, links_left }, 0) }

test "a pod spreads its patience over the merges ahead" {
  expect pod_with(10).allowance(100) == 20
  expect pod_with(1).allowance(100) == 100
}

test "waits add up, and a pod that's over a lowered dial waits no more" {
  var pod = pod_with(1)
  pod.ride(50, 30, 100)
  pod.ride(50, 40, 100)
  expect (pod.due, pod.waited) == (170, 70)
  expect pod.allowance(100) == 30
  expect pod.allowance(60) == 0
}
