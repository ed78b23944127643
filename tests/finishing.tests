// Times downloads of real sizes with the default options, where one mirror is honest and steady and
// the others get in its way.

import random
import /src/meter { Time }
import ./network { Setup, kib, mib, one_block, time_to_finish }
import ./server { Fault, Server }

test "silent suspects don't take the last bytes from one another" {
  honest = Server { pace: 10 * mib }
  silent = Server { ..honest, lies: true, fault: each(:goes_silent(200ms), :trickles(200ms)) }
  count = each(2, 3, 8)
  servers = List.filled(count, silent) + [honest]
  timeout = each(some(30s), none)
  setup = Setup { size: 200 * mib, block_size: 4 * mib, servers, timeout, tick: 20ms }

  // Each of them spoils a block, which the honest mirror finishes in pieces and then fetches again.
  expect time_to_finish(setup, 2000s) <= 22s + 1s * count
}

test "mirrors that never finish a block don't keep a refetch among themselves" {
  honest = Server { pace: 2 * mib }
  broken = Server { pace: 3 * mib, lies: true, fault: :cuts_blocks_short }
  servers = List.filled(each(1, 2, 3, 8), broken) + [honest]
  setup = Setup { size: 40 * mib, block_size: 4 * mib, servers, timeout: 30s, tick: 20ms }

  // The honest mirror would need 21 s alone, and may have to fetch each block twice.
  expect time_to_finish(setup, 2000s) <= 42s
}

test "a mirror that crawls doesn't keep the file from one that's slow to answer" {
  servers = [Server { pace: 20 }, Server { pace: 64 * kib, delay: 3s }]
  setup = one_block(64 * kib, servers, timeout: 30s, tick: 100ms)

  // The second mirror loses its range three times before it's given long enough to answer, and is
  // only tried again after 30 s each time.
  expect time_to_finish(setup, 2000s) <= 120s
}

test "a mirror that has dropped many refetches can't then keep one for ever" {
  broken = Server {
    pace: 3 * mib,
    lies: true,
    fault: :cuts_blocks_short,
    later: (60s, :trickles(0s)),
  }

  servers = [broken, Server { pace: 2 * mib }]

  // The honest mirror would need 105 s alone.
  expect time_to_finish(Setup { size: 200 * mib, servers, timeout: 30s, tick: 50ms }, 1h) <= 115s
}

test "mirrors that drop each connection after a byte don't keep a range among themselves" {
  broken = Server { pace: mib, delay: 300ms, fault: :drops_after(1) }
  servers = List.filled(4, broken) + [Server { pace: mib }]

  // Each of them has one try.
  expect time_to_finish(Setup { size: 200 * kib, servers, timeout: 30s, tick: 50ms }, 1h) <= 2s
}

test "a fast mirror that keeps being cut off doesn't keep a refetch" {
  broken = Server { pace: 20 * mib, delay: 1s, lies: true, later: (6.6s, :drops_after(16 * kib)) }
  servers = [broken, Server { pace: 256 * kib }]

  // The drops begin just after the refetch does. The honest mirror would need 67 s alone.
  expect time_to_finish(one_block(16 * mib, servers, timeout: 30s), 1h) <= 90s
}

// Paces are from 16 bytes to 32 MiB a second, and delays are up to 1.28 s.
fn draw_other_server(edit rng: random.Rng) -> Server {
  since: Time = 100ms * rng.below(1 << rng.below(8))
  fault: Fault = match rng.below(5) {
    0 => :no_fault
    1 => :trickles(since)
    2 => :cuts_blocks_short
    else => :goes_silent(since)
  }

  pace = 16 << rng.below(22)
  Server { pace, delay: 20ms * (1 << rng.below(7)), lies: rng.below(2) == 0, fault }
}

fn draw_timeout(edit rng: random.Rng) -> Duration? {
  if rng.below(2) == 0 { 30s } else { none }
}

test "one honest mirror finishes the file, whatever the others do" (seed: u32) {
  set_time_limit(120s)
  var rng = random.new(seed)
  honest = Server { pace: (2 * kib) << rng.below(13), delay: 20ms * (1 << rng.below(9)) }
  size = min(honest.pace * (1 + rng.below(100)), 200 * mib)
  block_size = max(size / 200, min(size, (64 * kib) << rng.below(9)))

  var servers = List<Server>()
  for _ in 0..1 + rng.below(8) { servers.push(draw_other_server(edit rng)) }
  servers.insert(rng.below(servers.size + 1), honest)
  setup = Setup { size, block_size, servers, timeout: draw_timeout(edit rng), tick: 100ms }

  // The limit is for telling a download that ends from one that doesn't. Nine in ten take under 1.5
  // times the sum in it, but a block may be begun again several times before it's left alone.
  alone = time_to_finish(Setup { ..setup, servers: [honest] }, 1h)
  limit = (alone + 30s) * 25
  expect alone < 1h and time_to_finish(setup, limit) < limit
}

test "mirrors that stop sending don't hold up the end, whatever they did before" (seed: u32) {
  set_time_limit(120s)
  var rng = random.new(seed)
  honest = Server { pace: (256 * kib) << rng.below(4) }
  block_size = (256 * kib) << rng.below(3)

  var servers: List<Server> = [honest]
  for _ in 0..1 + rng.below(4) {
    stops: Fault = if rng.below(2) == 0 { :trickles(0s) } else { :goes_silent(0s) }
    since: Time = 1s * rng.below(100)
    servers.push(Server { ..draw_other_server(edit rng), later: (since, stops) })
  }

  size = honest.pace * 120
  setup = Setup { size, block_size, servers, timeout: draw_timeout(edit rng), tick: 100ms }
  alone = time_to_finish(Setup { ..setup, servers: [honest] }, 1h)
  expect time_to_finish(setup, 1h) < alone * 2
}

// Mirrors of one operator often share a fault. These don't lie, so no block is fetched twice.
test "mirrors that all drop their connections don't keep work from one that doesn't" (seed: u32) {
  set_time_limit(120s)
  var rng = random.new(seed)
  fault: Fault = :drops_after(1 << rng.below(12))
  broken = Server { pace: (64 * kib) << rng.below(8), delay: 50ms * rng.below(10), fault }

  // The good mirror may have had that fault too, for a while.
  mended: Time = 10s * rng.below(4)
  good = Server { pace: (16 * kib) << rng.below(6), fault, later: (mended, :no_fault) }
  size = good.pace * (1 + rng.below(10))
  servers = List.filled(1 + rng.below(8), broken) + [good]
  setup = Setup { size, servers, timeout: 30s, tick: 50ms }
  alone = time_to_finish(Setup { ..setup, servers: [good] }, 200s)
  expect time_to_finish(setup, 200s) <= alone + 15s
}

test "a refetch isn't held up by a mirror that begins to drop its connections" (seed: u32) {
  set_time_limit(120s)
  var rng = random.new(seed)
  later: (Time, Fault) = (1s * rng.below(20), :drops_after(1 << rng.below(20)))
  broken = Server { pace: mib << rng.below(6), delay: 100ms * rng.below(30), lies: true, later }
  honest = Server { pace: (256 * kib) << rng.below(4) }
  setup = one_block(honest.pace * 30, [broken, honest], timeout: 30s)

  // The block may come three times: from both mirrors, from the liar, and from the honest one.
  alone = time_to_finish(Setup { ..setup, servers: [honest] }, 1000s)
  expect time_to_finish(setup, 1000s) <= alone * 3 + 15s
}
