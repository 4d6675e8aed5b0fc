// Pods and parties for the tests of the rules.
import shading { vec2 }
import ../map/routes { Routes }
import ../map/samples { sample_web }
import ./party { Party, split }
import ./pod { Course, Pod }

const last_station = 9

// The routes along a straight line of stations, which starts with link 0.
pub fn line_routes() -> Routes {
  places = List.filled_by(last_station + 1, k => vec2(F32(k) * 100, 0))
  Routes.of(sample_web(places, List<(Size, Size)>.filled_by(last_station, k => (k, k + 1))))
}

// The pod gets off that line `exit_order` stations before its end. It takes this for its last link
// all the same, so it will spend all of its patience there.
pub fn sample_pod(id: Size, due: Int, exit_order: Int = 0, link: Size = 0) -> Pod {
  Pod(id, last_station - exit_order, Course { link, links_left: 1 }, due)
}

// The pods have these exit orders, and their ids count up from `first_id`.
pub fn sample_party(first_id: Size, due: Int, exit_orders: [Int], link: Size = 0) -> Party {
  pods = List.filled_by(exit_orders.size, seat => {
    sample_pod(first_id + seat, due + seat, exit_orders[seat], link)
  })

  split(pods)[0]
}
