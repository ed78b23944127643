// Runs downloads of real sizes in simulated time, with the default options and no real bytes.

import random
import /mirror_director { Director }
import /src/byte_set { ByteSet, Offset, Range }
import /src/file { File, Positive }
import /src/history { MirrorId }
import /src/ledger { Check }
import /src/meter { Time }
import /src/mirror { RequestId }
import /src/options { Options }
import /src/record { Record }
import ./server { Connection, Server }

pub const kib = 1024
pub const mib = 1024 * kib
pub const gib = 1024 * mib

// Returns a number from `low` up to `low << doublings`, of which each doubling is as likely.
pub fn draw_size(edit rng: random.Rng, low: Int, doublings: Int) -> Int {
  floor = low << rng.below(doublings)
  floor + rng.below(floor)
}

pub data Setup {
  size: Offset,
  block_size: Positive = mib,
  servers: List<Server>,
  // The installer reports a stall after this much silence, or else never.
  timeout: Duration? = none,
  // It reports what has arrived, and calls `plan`, this often.
  tick: Duration = 10ms,
  // It holds back fewer bytes than this, unless they end the reply.
  least_report: Int = 1,
  // It reports more bytes than this in several pieces.
  largest_report: Int = Int.max_value(),
  // The blocks that hold this many of the file's first bytes fail their first check, whoever sent
  // them.
  spoiled: Offset = 0,
  // The download is resumed with this many of the file's first bytes kept.
  kept: Offset = 0,
  // It answers this many rechecks before each call of `plan`, or else after it.
  rechecks: Int = Int.max_value(),
  plans_first: Bool = false,
}

pub fn Setup.file(self) -> File { File { size: @size, block_size: @block_size, version: "v1" } }

// The same download, resumed after the disk has lost this many of the file's first bytes. Its
// record has all of the file, unless `kept` says less.
pub fn Setup.after_losing(self, lost: Offset, kept: Offset? = none) -> Setup {
  Setup { ..self, kept: kept else @size, spoiled: lost }
}

// A download of a file that's a single block.
pub fn one_block(
  size: Positive,
  servers: List<Server>,
  timeout: Duration? = none,
  tick: Duration = 10ms,
) -> Setup {
  Setup { size, block_size: size, servers, timeout, tick }
}

pub const whole_replies = Int.max_value()

type Download {
  setup: Setup,
  director: Director,
  now: Time = 0s,
  mirrors: Int = 0,
  open: List<Connection> = [],
  corrupt: ByteSet = ByteSet(),
  spoiled: ByteSet,
  largest_request: Int = 0,
  lost_to_ticks: Duration = 0s,
}

// Returns how long the download takes, or the limit if it isn't complete by then.
pub fn time_to_finish(setup: Setup, limit: Duration) -> Duration {
  min(run(setup, limit).now, limit)
}

// Returns that time, and how much of it was the rest of a tick in which a request had already
// ended.
pub fn time_and_tick_loss(setup: Setup, limit: Duration) -> (Duration, Duration) {
  download = run(setup, limit)
  (min(download.now, limit), download.lost_to_ticks)
}

// Returns the size of the largest request that's made by the limit.
pub fn largest_request(setup: Setup, limit: Duration) -> Int { run(setup, limit).largest_request }

// Returns the positions of the servers that are blamed by the limit.
pub fn blamed(setup: Setup, limit: Duration) -> List<Int> {
  director = run(setup, limit).director
  List.filled_by(setup.servers.size, i => i).filter(i => director.standing(MirrorId(i)) == :blamed)
}

fn start(setup: Setup) -> Director {
  if setup.kept == 0 { return Director(setup.file(), Options {}) }
  record = Record {
    file: setup.file(),
    kept: ByteSet.of(Range { start: 0, end: setup.kept }),
    refetches: ByteSet(),
    mirrors: [],
    next_request: 0,
    next_check: 0,
  }

  Director.resume(record.encode(), setup.file(), Options {})
}

fn run(setup: Setup, limit: Duration) -> Download {
  spoiled = ByteSet.of(Range { start: 0, end: setup.spoiled })
  var download = Download { setup, director: start(setup), spoiled }
  while download.director.status() != :complete {
    if download.now >= limit { return download }
    download.add_mirrors()
    if not setup.plans_first { download.recheck() }
    download.follow_orders()
    if setup.plans_first { download.recheck() }
    download.now += setup.tick
    for connection in replace(edit download.open, []) { download.serve(connection) }
  }

  expect download.corrupt.is_empty()
  download
}

fn Download.add_mirrors(edit self) {
  while @setup.servers.get(@mirrors) is some(server) and server.joins <= @now {
    _ = @director.add_mirror()
    @mirrors += 1
  }
}

fn Download.recheck(edit self) {
  for check in @director.rechecks(@setup.rechecks) { @answer(check) }
}

fn Download.follow_orders(edit self) {
  for order in @director.plan(@now) {
    match order {
      :fetch(request, range) => {
        Range { start, end } = range
        @open.push(Connection {
          request,
          start,
          reported: start,
          next: start,
          end,
          opened: @now,
          heard: @now,
        })

        @largest_request = max(@largest_request, range.size())
      }
      :shorten(request, end) => {
        edit connection = @open.first_where(it => it.request == request) else panic("it's open")
        connection.end = end
      }
      :cancel(request) => @open.retain(connection => connection.request != request)
    }
  }
}

// Runs a connection for one tick, and puts it back if it's still open.
fn Download.serve(edit self, connection: Connection) {
  match @server_of(connection.request).activity(connection, @setup.block_size, @setup.tick, @now) {
    :sends(bytes) => @receive(connection, bytes)
    :closes => @director.stalled(connection.request, @now)
    :silent if @has_timed_out(connection) => @director.stalled(connection.request, @now)
    :silent | :in_delay => @open.push(connection)
  }
}

fn Download.server_of(self, request: RequestId) -> Server { @setup.servers[Int(request.mirror)] }

fn Download.has_timed_out(self, connection: Connection) -> Bool {
  @setup.timeout is some(timeout) and @now - connection.heard >= timeout
}

// Takes in a tick's bytes, and reports what has arrived in pieces of the setup's sizes. The
// connection is put back unless a receipt says to stop reading.
fn Download.receive(edit self, connection: Connection, bytes: Int) {
  next = connection.next + bytes
  @lost_to_ticks += @setup.tick * (next - connection.end).clamp(0, bytes) / bytes

  var start = connection.reported
  if next - start < @setup.least_report and next < connection.end {
    return @open.push(Connection { ..connection, next, heard: @now })
  }

  while start < next {
    end = start + min(next - start, @setup.largest_report)
    if not @report(connection.request, Range { start, end }) { return }
    start = end
  }

  @open.push(Connection { ..connection, reported: next, next, heard: @now })
}

// Reports some bytes and answers their checks. Returns whether to read on.
fn Download.report(edit self, request: RequestId, range: Range) -> Bool {
  receipt = @director.received(request, "v1", range, @now)
  if receipt.write is some(write) {
    if @server_of(request).lies { @corrupt.add(write) } else { @corrupt.remove(write) }
  }

  for check in receipt.checks { @answer(check) }
  receipt.wants_more
}

fn Download.answer(edit self, check: Check) {
  passed = not (@corrupt.overlaps(check.block) or @spoiled.overlaps(check.block))
  _ = @director.checked(check, passed)
  @spoiled.remove(check.block)
}
