// Times downloads of real sizes with the default options, where one mirror is honest and steady and
// the others get in its way.

import random
import /mirror_director { Director }
import /src/byte_set { ByteSet, Offset, Range }
import /src/file { File }
import /src/meter { Time }
import /src/mirror { RequestId }
import /src/options { Options }

const kib = 1024
const mib = 1024 * kib

type Fault =
  | no_fault
  // From this time on, it keeps its connections open and sends nothing.
  | goes_silent(Time)
  // From this time on, it sends a byte every 10 s, which is too often for a timeout.
  | trickles(Time)
  // It closes the connection whenever it gets to a block's last byte.
  | cuts_blocks_short

// `pace` is in bytes per second.
data Server { pace: Int, delay: Duration = 80ms, lies: Bool = false, fault: Fault = :no_fault }

data Connection { request: RequestId, next: Offset, opened: Time, heard: Time }

data Setup {
  file: File,
  servers: List<Server>,
  // The installer reports a stall after this much silence, or else never.
  timeout: Duration?,
  tick: Duration,
}

type Download {
  setup: Setup,
  director: Director,
  now: Time = 0s,
  open: List<Connection> = [],
  corrupt: ByteSet = ByteSet(),
}

// Returns how long the download takes, or the limit if it isn't complete by then.
fn time_to_finish(setup: Setup, limit: Duration) -> Duration {
  var download = Download { setup, director: Director(setup.file, Options {}) }
  for _ in setup.servers { _ = download.director.add_mirror() }
  while download.director.status() != :complete {
    if download.now >= limit { return limit }
    download.follow_orders()
    download.now += setup.tick
    for connection in replace(edit download.open, []) { download.serve(connection) }
  }

  expect download.corrupt.is_empty()
  download.now
}

fn Download.follow_orders(edit self) {
  for order in @director.plan(@now) {
    match order {
      :fetch(request, range) =>
        @open.push(Connection { request, next: range.start, opened: @now, heard: @now })
      :shorten(_, _) => {}
      :cancel(request) => @open.retain(connection => connection.request != request)
    }
  }
}

// Runs a connection for one tick, and puts it back if it's still open.
fn Download.serve(edit self, connection: Connection) {
  server = @setup.servers[Int(connection.request.mirror)]
  if @now - connection.opened <= server.delay { return @open.push(connection) }

  full_pace = server.pace * @setup.tick.ms() / 1000
  block_size = @setup.file.block_size
  size = match server.fault {
    :no_fault => full_pace
    :goes_silent(since) => if @now <= since { full_pace } else { 0 }
    :trickles(since) => if @now <= since { full_pace } else { Int(@now - connection.heard >= 10s) }
    :cuts_blocks_short => min(full_pace, block_size - 1 - connection.next % block_size)
  }

  if size == 0 {
    is_timed_out = @setup.timeout is some(timeout) and @now - connection.heard >= timeout
    if is_timed_out or server.fault is :cuts_blocks_short {
      @director.stalled(connection.request, @now)
    } else {
      @open.push(connection)
    }

    return
  }

  range = Range { start: connection.next, end: connection.next + size }
  receipt = @director.received(connection.request, "v1", range, @now)
  if receipt.write is some(write) {
    if server.lies { @corrupt.add(write) } else { @corrupt.remove(write) }
  }

  for check in receipt.checks {
    _ = @director.checked(check, not @corrupt.overlaps(check.block))
  }

  if receipt.wants_more {
    @open.push(Connection { ..connection, next: range.end, heard: @now })
  }
}

test "silent suspects don't take the last bytes from one another" {
  file = File { size: 200 * mib, block_size: 4 * mib, version: "v1" }
  honest = Server { pace: 10 * mib }
  silent = Server { ..honest, lies: true, fault: each(:goes_silent(200ms), :trickles(200ms)) }
  count = each(2, 3, 8)
  servers = List.filled(count, silent) + [honest]
  timeout = each(some(30s), none)

  // Each of them spoils a block, which the honest mirror finishes in pieces and then fetches again.
  expect time_to_finish(Setup { file, servers, timeout, tick: 20ms }, 2000s) <= 22s + 1s * count
}

test "mirrors that never finish a block don't keep a refetch among themselves" {
  file = File { size: 40 * mib, block_size: 4 * mib, version: "v1" }
  honest = Server { pace: 2 * mib }
  broken = Server { pace: 3 * mib, lies: true, fault: :cuts_blocks_short }
  servers = List.filled(each(1, 2, 3, 8), broken) + [honest]

  // The honest mirror would need 21 s alone, and may have to fetch each block twice.
  expect time_to_finish(Setup { file, servers, timeout: 30s, tick: 20ms }, 2000s) <= 42s
}

test "a mirror that crawls doesn't keep the file from one that's slow to answer" {
  file = File { size: 64 * kib, block_size: 64 * kib, version: "v1" }
  servers = [Server { pace: 20 }, Server { pace: 64 * kib, delay: 3s }]

  // The second mirror loses its range three times before it's given long enough to answer, and is
  // only tried again after 30 s each time.
  expect time_to_finish(Setup { file, servers, timeout: 30s, tick: 100ms }, 2000s) <= 120s
}

// Paces are from 16 bytes to 32 MiB a second, and delays are up to 1.28 s.
fn draw_other_server(edit rng: random.Rng) -> Server {
  since: Time = 100ms * rng.below(1 << rng.below(8))
  fault: Fault = match rng.below(5) {
    0 => :no_fault
    1 => :trickles(since)
    2 => :cuts_blocks_short
    else => :goes_silent(since)
  }

  pace = 16 << rng.below(22)
  Server { pace, delay: 20ms * (1 << rng.below(7)), lies: rng.below(2) == 0, fault }
}

test "one honest mirror finishes the file, whatever the others do" (seed: u32) {
  set_time_limit(120s)
  var rng = random.new(seed)
  honest = Server { pace: (2 * kib) << rng.below(13), delay: 20ms * (1 << rng.below(9)) }

  // A mirror that's slow to answer only earns small requests, so a large file would take hours.
  largest = if honest.delay > 1s { 8 * mib } else { 200 * mib }
  size = min(honest.pace * (1 + rng.below(100)), largest)
  block_size = max(size / 200, min(size, (64 * kib) << rng.below(9)))
  file = File { size, block_size, version: "v1" }

  var servers = List<Server>()
  for _ in 0..1 + rng.below(8) { servers.push(draw_other_server(edit rng)) }
  servers.insert(rng.below(servers.size + 1), honest)
  setup = Setup { file, servers, timeout: if rng.below(2) == 0 { 30s } else { none }, tick: 100ms }

  // The limit is for telling a download that ends from one that doesn't. Nine in ten take under 1.5
  // times the sum in it, but a block may be begun again several times before it's left alone.
  alone = time_to_finish(Setup { ..setup, servers: [honest] }, 1h)
  limit = (alone + 30s) * 25
  expect alone < 1h and time_to_finish(setup, limit) < limit
}
