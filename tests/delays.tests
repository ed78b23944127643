// Times downloads from mirrors that take a while to answer, with the default options.

import /src/file { File, Positive }
import ./network { Server, Setup, kib, largest_request, mib, time_to_finish }

fn gibibyte(servers: List<Server>, block_size: Positive = mib) -> Setup {
  file = File { size: 1024 * mib, block_size, version: "v1" }
  Setup { file, servers, timeout: none, tick: 10ms }
}

test "two fast mirrors take little longer when they're slow to answer" {
  // Sending the bytes takes 52 s.
  (delay, block_size, limit) =
    each((100ms, mib, 56s), (1s, mib, 80s), (1.5s, 16 * mib, 90s), (3s, mib, 120s))
  servers = List.filled(2, Server { pace: 10 * mib, delay })
  expect time_to_finish(gibibyte(servers, block_size), 200s) <= limit
}

test "a fast mirror that's far away is used beside a slow one nearby" {
  servers = [Server { pace: 20 * mib, delay: 1.2s }, Server { pace: mib, delay: 50ms }]
  expect time_to_finish(gibibyte(servers), 200s) <= 80s
}

test "a distant mirror that slows down loses its tail" {
  far = Server { pace: 20 * mib, delay: 1.5s, fault: :slows_down(30s, 20 * kib) }
  expect time_to_finish(gibibyte([far, Server { pace: 10 * mib, delay: 50ms }]), 200s) <= 75s
}

test "a mirror that's really slow gets the smallest requests" {
  file = File { size: 8 * mib, block_size: mib, version: "v1" }
  servers = [Server { pace: 100 * kib, delay: 50ms }]
  expect largest_request(Setup { file, servers, timeout: none, tick: 10ms }, 200s) == 256 * kib
}
