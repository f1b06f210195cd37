// The real server at a slow pace, so that a few customers are enough to reach its limits.
import server/scenarios
import ./main as server
import ./pace { Pace }
import ./scenes { staff_token }

pub const reply_size = 4
pub const pause = 30m

// Under any other name, its background steps wouldn't start again after a restart.
fn main() { server.serve(Pace { reply_size, rows_per_step: 2, pause }) }

pub fn with_slow_server(scene: fn()) {
  scenarios.run(main, settings: ["STAFF_TOKENS=mia:{staff_token}"], scene)
}
