// What the panel knows of the world.
import ./fleet { Totals }
import ./world { World }

// The fleet's totals are noted this often, and this many are kept.
const ticks_per_reading = 15
pub const history_size = 120

// `average_wait` is in ticks.
pub data Report { totals: Totals = Totals {}, average_wait: F64 = 0 }

pub var history: List<Report> = []
pub var is_web_too_small = false

pub fn clear_history() { @history.clear() }

pub fn notice_tick(world: World) {
  if world.traffic.now % ticks_per_reading != 0 { return }
  if @history.size == history_size { @history.remove(0) }
  @history.push(Report { totals: world.fleet.totals, average_wait: world.fleet.average_wait() })
}

pub fn notice_frame(world: World) { @is_web_too_small = world.is_too_small() }
