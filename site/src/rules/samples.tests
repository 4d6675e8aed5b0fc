// Pods and parties for the tests of the rules.
import ./party { Party, split }
import ./pod { Course, Pod }

// The pod is on its last link, so it will spend all of its patience there.
pub fn sample_pod(id: Size, due: Int, exit_order: Int = 0, link: Size = 0) -> Pod {
  Pod(id, 100 + id, Course { link, exit_order, links_left: 1 }, due)
}

// The pods have these exit orders, and their ids count up from `first_id`.
pub fn sample_party(first_id: Size, due: Int, exit_orders: [Int], link: Size = 0) -> Party {
  pods = List.filled_by(exit_orders.size, seat => {
    sample_pod(first_id + seat, due + seat, exit_orders[seat], link)
  })

  split(pods)[0]
}
