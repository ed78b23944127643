// Times refetches of large blocks from mirrors that are sometimes out, with the default options.

import random
import /src/byte_set { Range }
import /src/file { File }
import ./network { Server, Setup, Spells, blamed, mib, time_to_finish }

const first_byte = Range { start: 0, end: 1 }
const steady = Server { pace: mib, delay: 50ms }

// A block takes a steady mirror 64 s.
fn gibibyte(servers: List<Server>) -> Setup {
  file = File { size: 1024 * mib, block_size: 64 * mib, version: "v1" }
  Setup { file, servers, timeout: none, tick: 10ms }
}

test "a mirror that's out for a moment each minute makes up for a liar" {
  honest = Server { ..steady, fault: :goes_out(Spells { length: 200ms }) }
  setup = gibibyte([honest, Server { pace: 10 * mib, delay: 50ms, lies: true }])
  expect time_to_finish(setup, 1300s) < 1300s and blamed(setup, 1300s) == [1]
}

test "two mirrors that are out together finish a refetch" {
  servers = List.filled(2, Server { ..steady, fault: :goes_out(Spells { length: 2s }) })
  expect time_to_finish(Setup { ..gibibyte(servers), spoiled: first_byte }, 750s) < 750s
}

// Spells of up to 5 s, which come every 20 to 80 s.
fn draw_spells(edit rng: random.Rng) -> Spells {
  Spells { length: 100ms * (1 + rng.below(50)), period: 20s + 100ms * rng.below(600) }
}

test "a mirror with outages refetches a block about as fast as it fetches a new one" (seed: u32) {
  set_time_limit(120s)
  var rng = random.new(seed)
  honest = Server { ..steady, fault: :goes_out(draw_spells(edit rng)) }
  size = (1 + rng.below(300)) * mib
  file = File { size, block_size: size, version: "v1" }
  setup = Setup { file, servers: [honest], timeout: none, tick: 50ms }

  // The liar needs 3 s at most to spoil the block. The mirror may then meet one more outage.
  limit = time_to_finish(setup, 1h) * 11 / 10 + 15s
  servers = [Server { pace: 200 * mib, lies: true }, honest]
  expect time_to_finish(Setup { ..setup, servers }, limit) < limit
}
