// Times downloads from mirrors that take a while to answer, with the default options.

import random
import ./network {
  Setup, draw_size, gib, kib, largest_request, mib, time_and_tick_loss, time_to_finish,
  whole_replies,
}
import ./server { Fault, Server, start_up_time }

test "two fast mirrors take little longer when they're slow to answer" {
  // Sending the bytes takes 52 s.
  (delay, block_size, limit) =
    each((100ms, mib, 56s), (1s, mib, 80s), (1.5s, 16 * mib, 90s), (3s, mib, 120s))
  servers = List.filled(2, Server { pace: 10 * mib, delay })
  expect time_to_finish(Setup { size: gib, block_size, servers }, 200s) <= limit
}

test "more delay costs a little more time, with no cliff even past five seconds" {
  delay = 200ms * each(0..=50)
  servers = List.filled(2, Server { pace: 10 * mib, delay })

  // That's 52 s of sending for four fifths of the time, and ten delays in which to start and end.
  expect time_to_finish(Setup { size: gib, servers }, 200s) <= 65s + delay * 10
}

test "a fast mirror that's far away is used beside a slow one nearby" {
  servers = [Server { pace: 20 * mib, delay: 1.2s }, Server { pace: mib, delay: 50ms }]
  expect time_to_finish(Setup { size: gib, servers }, 200s) <= 80s
}

test "a distant mirror that slows down loses its tail" {
  far = Server { pace: 20 * mib, delay: 1.5s, fault: :slows_down(30s, 20 * kib) }
  servers = [far, Server { pace: 10 * mib, delay: 50ms }]
  expect time_to_finish(Setup { size: gib, servers }, 200s) <= 75s
}

test "a distant mirror isn't kept busy with what flaky ones leave behind" {
  flaky = Server { pace: 100 * kib, delay: 50ms, fault: :drops_after(kib) }
  servers = List.filled(3, flaky) + [Server { pace: 10 * mib, delay: 1.5s }]

  // It would need 130 s alone.
  expect time_to_finish(Setup { size: gib, servers }, 1h) <= 145s
}

test "a mirror that's really slow gets the smallest requests" {
  servers = [Server { pace: 100 * kib, delay: 50ms }]
  expect largest_request(Setup { size: 8 * mib, servers }, 200s) == 256 * kib
}

// One steady mirror of 16 KiB to 256 MiB a second, with a delay of up to 5 s, and a file that takes
// it five minutes to send. The fastest deliver a small request within one of the installer's ticks.
fn draw_download(edit rng: random.Rng) -> Setup {
  server = Server { pace: draw_size(edit rng, 16 * kib, 14), delay: 10ms * rng.below(501) }
  size = server.pace * 300
  block_size = max(size / 10_000, draw_size(edit rng, kib, 20))
  Setup { size, block_size, servers: [server], tick: 10ms * (1 + rng.below(25)) }
}

// The time that the first mirror may take if it's to send for all but `1 / parts` of it, as far as
// requests of 256 MiB allow. It has ten more delays in which to earn those requests.
fn time_allowed(setup: Setup, parts: Int) -> Duration {
  server = setup.servers[0]
  wait = server.delay + setup.tick
  sending = 1s * setup.size / server.pace
  sending + max(sending / (parts - 1), wait * setup.size.ceil_div(256 * mib)) + wait * 10
}

test "large blocks don't cut a distant mirror's requests in half" {
  servers = [Server { pace: 60 * mib, delay: 3.4s }]
  setup = Setup { size: 18_000 * mib, block_size: each(130, 260) * mib, servers, tick: 100ms }
  expect time_to_finish(setup, 1h) < time_allowed(setup, parts: 3)
}

// A request that ends partway through a tick loses the rest of it, which isn't held against the
// mirror. That's for one tick in each second of sending at most, so tiny requests aren't excused.
fn expect_sending_for_two_thirds(seed: u32) {
  var rng = random.new(seed)
  setup = draw_download(edit rng)
  limit = time_allowed(setup, parts: 3)
  most_excused = setup.tick * (setup.size / setup.servers[0].pace)
  (time, lost_to_ticks) = time_and_tick_loss(setup, limit + most_excused)
  expect time < limit + min(lost_to_ticks, most_excused)
}

test "a steady mirror is sending for two thirds of its time, whatever its delay" (seed: u32) {
  set_time_limit(120s)
  expect_sending_for_two_thirds(seed)
}

test "that holds for a mirror whose requests each lose most of a 230 ms tick" {
  expect_sending_for_two_thirds(4053534029)
}

test "it's sending for half of its time if replies are only reported whole" (seed: u32) {
  set_time_limit(120s)
  var rng = random.new(seed)
  setup = Setup { ..draw_download(edit rng), least_report: whole_replies }
  limit = time_allowed(setup, parts: 2)
  expect time_to_finish(setup, limit) < limit
}

test "it's sending for half of its time if replies are reported in large pieces" (seed: u32) {
  set_time_limit(120s)
  var rng = random.new(seed)
  least_report = draw_size(edit rng, 64 * kib, 9)
  setup = Setup { ..draw_download(edit rng), least_report }
  limit = time_allowed(setup, parts: 2)
  expect time_to_finish(setup, limit) < limit
}

test "a slow mirror that answers at once gets small requests, in pieces of any size" (seed: u32) {
  var rng = random.new(seed)
  server = Server { pace: draw_size(edit rng, 3 * kib, 5), delay: 10ms * rng.below(11) }
  tick = 50ms * (1 + rng.below(20))
  least_report = 1 << rng.below(17)
  setup = Setup { size: 2 * mib, servers: [server], tick, least_report }
  expect largest_request(setup, 1h) == 256 * kib
}

test "a slow mirror gets five times the smallest request at most, if replies are reported whole" {
  servers = [Server { pace: each(5, 50, 100) * kib, delay: 50ms }]
  block_size = each(kib, mib, 16 * mib)
  setup = Setup { size: 8 * mib, block_size, servers, least_report: whole_replies }

  // The real delay is a part of the wait, which adds 2% at the highest of these paces.
  expect largest_request(setup, 1h) <= 5 * 256 * kib * 103 / 100
}

test "a distant mirror never holds up one that's nearby" (seed: u32) {
  set_time_limit(120s)
  var rng = random.new(seed)
  near = Server { pace: draw_size(edit rng, 256 * kib, 8), delay: 50ms }
  far = Server { pace: draw_size(edit rng, 256 * kib, 9), delay: 10ms * rng.below(501) }
  setup = Setup { size: near.pace * (1 + rng.below(60)), servers: [near, far], tick: 50ms }

  // A range isn't split in its first 500 ms, nor to save less than that, and a split has its delay.
  alone = time_to_finish(Setup { ..setup, servers: [near] }, 200s)
  expect time_to_finish(setup, 200s) <= alone + 1.5s
}

test "a distant mirror is sending for half of its time beside mirrors that stall" (seed: u32) {
  set_time_limit(120s)
  var rng = random.new(seed)
  far = Server { pace: draw_size(edit rng, mib, 5), delay: 10ms * rng.below(501) }
  var servers: List<Server> = [far]
  for _ in 0..1 + rng.below(4) {
    pace = draw_size(edit rng, 16 * kib, 6)
    fault: Fault = :drops_after(draw_size(edit rng, 1, 20))
    servers.push(Server { pace, delay: 20ms * (1 << rng.below(7)), fault })
  }

  setup = Setup { size: far.pace * 300, servers, timeout: 30s, tick: 100ms }
  limit = time_allowed(setup, parts: 2)
  expect time_to_finish(setup, limit) < limit
}

test "a fast, distant mirror earns large requests though its connections begin slowly" {
  (round_trip, limit) =
    each((200ms, 200s), (250ms, 200s), (300ms, 200s), (400ms, 200s), (600ms, 240s))
  servers = [Server { pace: 10 * mib, round_trip }]
  setup = Setup { size: gib, servers, largest_report: 16 * kib }
  expect time_to_finish(setup, limit) < limit
}

// One mirror of 256 KiB to 64 MiB a second, with a round trip of up to 1.5 s.
fn draw_slow_starter(edit rng: random.Rng) -> Server {
  round_trip = 10ms * (1 + rng.below(150))
  Server { pace: draw_size(edit rng, 256 * kib, 8), round_trip, handshake: 1 + rng.below(3) }
}

test "a mirror that begins slowly is used near its pace, whatever its round trip" (seed: u32) {
  set_time_limit(120s)
  var rng = random.new(seed)
  server = draw_slow_starter(edit rng)
  size = server.pace * 600
  block_size = max(size / 5000, draw_size(edit rng, kib, 16))
  largest_report = max(server.pace / 100, draw_size(edit rng, kib, 10))
  setup = Setup { size, block_size, servers: [server], tick: 50ms, largest_report }

  // Each request loses this much, so the mirror is to do as well as one with such a delay.
  delay = start_up_time(server)
  limit = time_allowed(Setup { ..setup, servers: [Server { pace: server.pace, delay }] }, parts: 3)
  expect time_to_finish(setup, limit) < limit
}

test "a slow mirror gets small requests, though its connections begin slowly too" (seed: u32) {
  var rng = random.new(seed)
  server = Server { pace: draw_size(edit rng, 3 * kib, 4), round_trip: 10ms * (1 + rng.below(30)) }
  setup = Setup { size: 2 * mib, servers: [server], tick: 50ms, largest_report: 16 * kib }
  expect largest_request(setup, 1h) == 256 * kib
}

test "a distant mirror fetches a lost file as fast as a new one, if replies are reported whole" {
  (delay, block_size, percent, limit) =
    each((1s, mib, 100, 160s), (3s, mib, 100, 175s), (1s, 4 * mib, 100, 160s), (1s, mib, 90, 160s))
  new = Setup { size: gib, block_size, servers: [Server { pace: 10 * mib, delay }] }
  setup = Setup { ..new, least_report: whole_replies, plans_first: each(false, true) }
  lost = gib * percent / 100
  expect time_to_finish(setup.after_losing(lost, kept: lost), limit) < limit
}

test "a distant mirror fetches a lost file quickly, if each block arrives in one report" {
  setup = Setup { size: gib, servers: [Server { pace: 110 * mib, delay: 1s }] }
  expect time_to_finish(setup.after_losing(gib), 25s) < 25s
}

test "a steady mirror is used as well for a lost file as for a new one" (seed: u32) {
  set_time_limit(120s)
  var rng = random.new(seed)
  (least_report, parts) = match rng.below(3) {
    0 => (1, 3)
    1 => (whole_replies, 2)
    else => (draw_size(edit rng, 64 * kib, 9), 2)
  }

  rechecks = 100 << rng.below(8)
  plans_first = rng.below(2) == 0
  setup = Setup { ..draw_download(edit rng), least_report, rechecks, plans_first }
  size = setup.size
  lost = if rng.below(2) == 0 { size } else { setup.file().block_start(rng.below(size)) }

  // Whole blocks may only fill half of the largest request.
  wait = setup.servers[0].delay + setup.tick
  limit = time_allowed(setup, parts) + wait * (size / (256 * mib))
  expect time_to_finish(setup.after_losing(lost, kept: lost), limit) < limit
}

test "a slow mirror that answers at once is asked for a lost file a block at a time" (seed: u32) {
  var rng = random.new(seed)
  server = Server { pace: draw_size(edit rng, 16 * kib, 4), delay: 10ms * rng.below(11) }
  setup = Setup { size: 8 * mib, servers: [server], tick: 50ms }
  expect largest_request(setup.after_losing(setup.size), 1h) == mib
}
