// Times refetches of large blocks from mirrors that pause or are out, with the default options.

import random
import /src/file { Positive }
import ./network { Setup, blamed, gib, kib, mib, one_block, time_to_finish }
import ./server { Fault, Server, Spells }

const steady = Server { pace: mib, delay: 50ms }

// A file of 1 GiB, each of whose blocks takes a steady mirror 64 s.
fn in_large_blocks(servers: List<Server>) -> Setup {
  Setup { size: gib, block_size: 64 * mib, servers }
}

test "a mirror that's out for a moment each minute makes up for a liar" {
  honest = Server { ..steady, fault: :goes_out(Spells { length: 200ms }) }
  setup = in_large_blocks([honest, Server { pace: 10 * mib, delay: 50ms, lies: true }])
  expect time_to_finish(setup, 1300s) < 1300s and blamed(setup, 1300s) == [1]
}

test "two mirrors that are out together finish a refetch" {
  servers = List.filled(2, Server { ..steady, fault: :goes_out(Spells { length: 2s }) })
  expect time_to_finish(Setup { ..in_large_blocks(servers), spoiled: 1 }, 750s) < 750s
}

// Spells of up to 5 s, which come every 20 to 80 s.
fn draw_spells(edit rng: random.Rng) -> Spells {
  Spells { length: 100ms * (1 + rng.below(50)), period: 20s + 100ms * rng.below(600) }
}

test "an outage costs a refetch no more than its mirror's rests" (seed: u32) {
  set_time_limit(120s)
  var rng = random.new(seed)
  spells = draw_spells(edit rng)
  seconds = 1 + rng.below(300)
  servers = [Server { pace: 200 * mib, lies: true }, Server { ..steady, fault: :goes_out(spells) }]

  // The mirror is asked again after 2 s, and then after 4 s more. The liar needs 3 s at most to
  // spoil the block, and the mirror may meet one more outage than its share.
  away = if spells.length < 2s { 2.5s } else { 6.5s }
  limit = spells.period * (seconds * 1000) / (spells.period - away).ms() + 3s + away
  setup = one_block(seconds * mib, servers, tick: 50ms)
  expect time_to_finish(setup, limit) < limit
}

test "equal mirrors that pause together don't take a refetch from each other" {
  pausing = Server { ..steady, fault: :pauses(Spells { length: 5s }) }
  setup = in_large_blocks(List.filled(each(1, 2, 4, 8), pausing)).after_losing(1)
  expect time_to_finish(setup, 100s) < 100s
}

test "a mirror that dies near the end of a refetch still loses it" {
  (fault, limit) = each((Fault.goes_silent(55s), 240s), (Fault.unreachable, 150s))

  // Either of them may have the refetch by then.
  var servers = List.filled(2, steady)
  servers[each(0, 1)].later = (55s, fault)
  expect time_to_finish(in_large_blocks(servers).after_losing(1), limit) < limit
}

test "more mirrors take about as long as one, whenever their link pauses or is out" (seed: u32) {
  set_time_limit(120s)
  var rng = random.new(seed)
  spells = Spells { ..draw_spells(edit rng), earlier: 100ms * rng.below(800) }
  fault: Fault = if rng.below(2) == 0 { :pauses(spells) } else { :goes_out(spells) }
  server = Server { ..steady, fault }
  count = 2 + rng.below(7)

  // A longer refetch isn't well under way after 30 s, when a free mirror is due for another try.
  seconds = 1 + rng.below(100)
  setup = one_block(seconds * mib, List.filled(count, server), tick: 50ms).after_losing(1)
  alone = time_to_finish(Setup { ..setup, servers: [server] }, 1h)

  // Each mirror has one try. A spell may cost progress that's no longer than itself and the rest
  // after it, and that may bring one more spell into the download.
  limit = alone + 1s * count + (spells.length + 4s) * 2
  expect time_to_finish(setup, limit) < limit
}

test "a mirror that lets a refetch down is waited for as long as it had worked" (seed: u32) {
  set_time_limit(120s)
  var rng = random.new(seed)
  seconds = 20 + rng.below(130)
  worked = 1s * rng.below(seconds)
  fault: Fault = match rng.below(4) {
    0 => :goes_silent(worked)
    1 => :trickles(worked)
    2 => :slows_down(worked, 20 << rng.below(12))
    else => :pauses(Spells { length: 58s, earlier: 1s * rng.below(60) })
  }

  var servers = List.filled(2, steady)
  servers[rng.below(2)].later = (worked, fault)
  setup = one_block(seconds * mib, servers, tick: 50ms).after_losing(1)

  // It may take 15 s to tell that the last bytes aren't coming. The other mirror is due for a try,
  // so it isn't trusted to beat a crawl that will end within eight times as long as the work took.
  limit = worked * (if fault is :slows_down(_, _) { 10 } else { 2 }) + 1s * seconds + 15s
  expect time_to_finish(setup, limit) < limit
}

// A file of one block, which a steady liar is slow to spoil and an honest mirror could fetch
// sooner.
fn beside_slow_liar(size: Positive, liar_pace: Int, honest: Server) -> Setup {
  liar = Server { pace: liar_pace, delay: 320ms, lies: true }
  one_block(size, [liar, honest], timeout: 30s, tick: 100ms)
}

test "a mirror isn't set aside because its tries each meet another short outage" {
  spells = Spells { length: 4.6s, period: 32.8s, earlier: 60.1s }
  honest = Server { pace: 128 * kib, delay: 40ms, fault: :goes_out(spells) }

  // The liar needs 416 s for the block, and may hold it for all that time.
  expect time_to_finish(beside_slow_liar(26 * 128 * kib, 8 * kib, honest), 1000s) < 1000s
}

test "an honest mirror finishes beside a liar, though its outages keep time with its tries" (
  seed: u32,
) {
  set_time_limit(120s)
  var rng = random.new(seed)
  period = 30s + 100ms * rng.below(10)
  spells = Spells { length: 3s + 100ms * rng.below(21), period, earlier: 100ms * rng.below(300) }
  honest = Server { ..steady, fault: :goes_out(spells) }
  seconds = 10 + rng.below(30)
  times_slower = 8 << rng.below(3)

  // At worst the liar's tries are cut short until it's given time for the whole block.
  limit = 1s * (seconds * times_slower) * 4 + 2m
  expect time_to_finish(beside_slow_liar(seconds * mib, mib / times_slower, honest), limit) < limit
}
