// Times downloads in which a spare mirror can help one that's throttled, with the default options.

import /src/file { File }
import ./network { Server, Setup, Spells, kib, mib, time_to_finish }

// The first mirror has been asked for all the rest of the file by 3 s, when it slows to this pace.
fn throttled(pace: Int, spare: Server) -> Setup {
  file = File { size: 600 * mib, block_size: mib, version: "v1" }
  first = Server { pace: 150 * mib, delay: 50ms, fault: :slows_down(3s, pace) }
  Setup { file, servers: [first, spare], timeout: none, tick: 10ms }
}

const fast = Server { pace: 100 * mib, delay: 50ms }

test "a fast spare that's added takes over from a throttled mirror" {
  setup = throttled(each(600 * kib, 2 * mib), Server { ..fast, joins: 10s })
  expect time_to_finish(setup, 25s) < 25s
}

test "a fast spare that was out at first is tried again" {
  spare = Server { ..fast, fault: :goes_out(Spells { length: 1m }), later: (6s, :no_fault) }
  expect time_to_finish(throttled(600 * kib, spare), 60s) < 60s
}
