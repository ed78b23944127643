// Times refetches of large blocks from mirrors that are sometimes out, with the default options.

import /src/byte_set { Range }
import /src/file { File }
import ./network { Server, Setup, Spells, blamed, mib, time_to_finish }

const first_byte = Range { start: 0, end: 1 }
const steady = Server { pace: mib, delay: 50ms }

// A block takes a steady mirror 64 s.
fn gibibyte(servers: List<Server>) -> Setup {
  file = File { size: 1024 * mib, block_size: 64 * mib, version: "v1" }
  Setup { file, servers, timeout: none, tick: 10ms }
}

test "a mirror that's out for a moment each minute makes up for a liar" {
  honest = Server { ..steady, fault: :goes_out(Spells { length: 200ms }) }
  setup = gibibyte([honest, Server { pace: 10 * mib, delay: 50ms, lies: true }])
  expect time_to_finish(setup, 1300s) < 1300s and blamed(setup, 1300s) == [1]
}

test "two mirrors that are out together finish a refetch" {
  servers = List.filled(2, Server { ..steady, fault: :goes_out(Spells { length: 2s }) })
  expect time_to_finish(Setup { ..gibibyte(servers), spoiled: first_byte }, 750s) < 750s
}
