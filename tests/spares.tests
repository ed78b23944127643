// Times downloads in which a spare mirror can help one that's throttled, with the default options.

import random
import ./network { Setup, draw_size, kib, mib, time_to_finish }
import ./server { Fault, Server }

// The first mirror has been asked for all the rest of the file by 3 s, when it slows to this pace.
fn throttled(pace: Int, spare: Server) -> Setup {
  first = Server { pace: 150 * mib, delay: 50ms, fault: :slows_down(3s, pace) }
  Setup { size: 600 * mib, servers: [first, spare] }
}

const fast = Server { pace: 100 * mib, delay: 50ms }

test "a fast spare that's added takes over from a throttled mirror" {
  setup = throttled(each(600 * kib, 2 * mib), Server { ..fast, joins: 10s })
  expect time_to_finish(setup, 25s) < 25s
}

test "a fast spare that was out at first is tried again" {
  spare = Server { ..fast, fault: :unreachable, later: (6s, :no_fault) }
  expect time_to_finish(throttled(600 * kib, spare), 60s) < 60s
}

// A mirror of 16 to 256 MiB a second, which has a delay of up to 3 s or begins slowly.
fn draw_spare(edit rng: random.Rng) -> Server {
  pace = draw_size(edit rng, 16 * mib, 4)
  if rng.below(2) == 0 { return Server { pace, delay: 10ms * rng.below(301) } }
  Server { pace, round_trip: 10ms * (1 + rng.below(60)) }
}

// How long a spare may take to end the download once it's due for a try. That's twice what it needs
// alone for the most that the first mirror can hold, and the time until that can be split.
fn time_to_help(spare: Server) -> Duration {
  time_to_finish(Setup { size: 256 * mib, servers: [spare] }, 1h) * 2 + 1s
}

test "a spare that's added is soon at work, whatever the busy mirror's pace" (seed: u32) {
  set_time_limit(120s)
  var rng = random.new(seed)
  spare = draw_spare(edit rng)
  joins = 4s + 100ms * rng.below(200)
  setup = throttled(draw_size(edit rng, 16 * kib, 8), Server { ..spare, joins })

  // A pace can take ten seconds to show how far it has fallen.
  limit = max(joins, 13s) + time_to_help(spare)
  expect time_to_finish(setup, limit) < limit
}

test "a spare that has recovered is at work after half a minute" (seed: u32) {
  set_time_limit(120s)
  var rng = random.new(seed)
  spare = draw_spare(edit rng)
  fault: Fault = if rng.below(2) == 0 {
    :unreachable
  } else {
    :slows_down(0s, draw_size(edit rng, kib, 8))
  }

  recovers = Server { ..spare, fault, later: (6s, :no_fault) }

  // It may be at work until just after it has recovered, and it's then left without any.
  limit = 10s + 30s + time_to_help(spare)
  expect time_to_finish(throttled(draw_size(edit rng, 16 * kib, 7), recovers), limit) < limit
}

test "a try by a slow spare hardly holds up the busy mirror" (seed: u32) {
  set_time_limit(120s)
  var rng = random.new(seed)
  pace = draw_size(edit rng, mib, 6)
  joins = 4s + 100ms * rng.below(100)
  spare = Server { pace: draw_size(edit rng, 128, 13), delay: 10ms * rng.below(501), joins }
  setup = throttled(pace, spare)
  alone = time_to_finish(Setup { ..setup, servers: [setup.servers[0]] }, 1h)
  expect time_to_finish(setup, 1h) <= alone + 1.5s
}
