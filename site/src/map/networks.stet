// The separate pieces of the open web. A trip stays within one.
import ./web { Web }

// Stations that open links connect, and how many of those links there are.
pub data Network { stations: List<Size> = [], link_count: Size = 0 }

pub fn networks_of(web: Web) -> List<Network> {
  var networks = List<Network>(), is_found = List.filled(web.junctions.size, false)
  for junction in 0..web.junctions.size {
    if web.is_served(junction) and not is_found[junction] {
      networks.push(explore(web, junction, edit is_found))
    }
  }

  networks
}

fn explore(web: Web, start: Size, edit is_found: [Bool]) -> Network {
  var network = Network {}, reached: List<Size> = [start]
  while reached.pop() is some(station) {
    if replace(edit is_found[station], true) { continue }
    exits = web.junctions[station].exits.filter(exit => web.links[exit].is_open())
    network.stations.push(station)
    network.link_count += exits.size
    reached.append(exits.map(exit => web.links[exit].to))
  }

  network.stations.sort()
  network
}
