// Runs downloads of real sizes in simulated time, with the default options and no real bytes.

import random
import /mirror_director { Director }
import /src/byte_set { ByteSet, Offset, Range }
import /src/file { File, Positive }
import /src/history { MirrorId }
import /src/ledger { Check }
import /src/meter { Time }
import /src/mirror { RequestId }
import /src/options { Options }
import /src/record { Record }

pub const kib = 1024
pub const mib = 1024 * kib
pub const gib = 1024 * mib

// Returns a number from `low` up to `low << doublings`, of which each doubling is as likely.
pub fn draw_size(edit rng: random.Rng, low: Int, doublings: Int) -> Int {
  floor = low << rng.below(doublings)
  floor + rng.below(floor)
}

pub type Fault =
  | no_fault
  // From this time on, it keeps its connections open and sends nothing.
  | goes_silent(Time)
  // From this time on, it sends a byte every 10 s, which is too often for a timeout.
  | trickles(Time)
  // From this time on, it sends at this pace.
  | slows_down(Time, pace: Int)
  // It closes the connection whenever it gets to a block's last byte.
  | cuts_blocks_short
  // It closes each connection after this many bytes.
  | drops_after(Int)
  // It can't be reached, so each request to it is reported as a stall.
  | unreachable
  // It's out during these spells.
  | goes_out(Spells)
  // Nothing arrives during these spells, and it then goes on where it stopped.
  | pauses(Spells)

// The last `length` of each period, or that much `earlier`.
pub data Spells { length: Duration, period: Duration = 1m, earlier: Duration = 0s }

fn Spells.has(self, now: Time) -> Bool {
  (now + @earlier).ms() % @period.ms() >= (@period - @length).ms()
}

pub data Server {
  // In bytes per second.
  pace: Int,
  delay: Duration = 80ms,
  // If it has a round trip, its connections begin as TCP's do, in place of that delay. The first
  // bytes come together after `handshake` round trips, and twice as many after each further one.
  round_trip: Duration? = none,
  handshake: Int = 2,
  lies: Bool = false,
  fault: Fault = :no_fault,
  // After this time, it has this fault instead.
  later: (Time, Fault)? = none,
  // When it's added, which is never before the servers that are listed before it.
  joins: Time = 0s,
}

fn Server.fault_at(self, now: Time) -> Fault {
  if @later is some((since, fault)) and now > since { fault } else { @fault }
}

// How many bytes a connection with this round trip has sent by this age.
fn Server.sent_by(self, age: Duration, round_trip: Duration) -> Int {
  var sent = 0, burst = 14_600, due = round_trip * @handshake
  while due <= age {
    if burst >= @pace * round_trip.ms() / 1000 { return sent + @pace * (age - due).ms() / 1000 }
    sent += burst
    burst *= 2
    due += round_trip
  }

  sent
}

// How much longer a large request takes than its bytes would at the server's pace.
pub fn start_up_time(server: Server) -> Duration {
  round_trip = server.round_trip else return server.delay
  1m - 1s * server.sent_by(1m, round_trip) / server.pace
}

// The bytes before `next` have arrived, and those before `reported` have been reported.
data Connection {
  request: RequestId,
  start: Offset,
  reported: Offset,
  next: Offset,
  end: Offset,
  opened: Time,
  heard: Time,
}

pub data Setup {
  size: Offset,
  block_size: Positive = mib,
  servers: List<Server>,
  // The installer reports a stall after this much silence, or else never.
  timeout: Duration? = none,
  // It reports what has arrived, and calls `plan`, this often.
  tick: Duration = 10ms,
  // It holds back fewer bytes than this, unless they end the reply.
  least_report: Int = 1,
  // It reports more bytes than this in several pieces.
  largest_report: Int = Int.max_value(),
  // The blocks that hold this many of the file's first bytes fail their first check, whoever sent
  // them.
  spoiled: Offset = 0,
  // The download is resumed with this many of the file's first bytes kept.
  kept: Offset = 0,
  // It answers this many rechecks before each call of `plan`, or else after it.
  rechecks: Int = Int.max_value(),
  plans_first: Bool = false,
}

pub fn Setup.file(self) -> File { File { size: @size, block_size: @block_size, version: "v1" } }

// The same download, resumed after the disk has lost this many of the file's first bytes. Its
// record has all of the file, unless `kept` says less.
pub fn Setup.after_losing(self, lost: Offset, kept: Offset? = none) -> Setup {
  Setup { ..self, kept: kept else @size, spoiled: lost }
}

// A download of a file that's a single block.
pub fn one_block(
  size: Positive,
  servers: List<Server>,
  timeout: Duration? = none,
  tick: Duration = 10ms,
) -> Setup {
  Setup { size, block_size: size, servers, timeout, tick }
}

pub const whole_replies = Int.max_value()

type Download {
  setup: Setup,
  director: Director,
  now: Time = 0s,
  mirrors: Int = 0,
  open: List<Connection> = [],
  corrupt: ByteSet = ByteSet(),
  spoiled: ByteSet,
  largest_request: Int = 0,
}

// Returns how long the download takes, or the limit if it isn't complete by then.
pub fn time_to_finish(setup: Setup, limit: Duration) -> Duration {
  min(run(setup, limit).now, limit)
}

// Returns the size of the largest request that's made by the limit.
pub fn largest_request(setup: Setup, limit: Duration) -> Int { run(setup, limit).largest_request }

// Returns the positions of the servers that are blamed by the limit.
pub fn blamed(setup: Setup, limit: Duration) -> List<Int> {
  director = run(setup, limit).director
  List.filled_by(setup.servers.size, i => i).filter(i => director.standing(MirrorId(i)) == :blamed)
}

fn start(setup: Setup) -> Director {
  if setup.kept == 0 { return Director(setup.file(), Options {}) }
  record = Record {
    file: setup.file(),
    kept: ByteSet.of(Range { start: 0, end: setup.kept }),
    refetches: ByteSet(),
    mirrors: [],
    next_request: 0,
    next_check: 0,
  }

  Director.resume(record.encode(), setup.file(), Options {})
}

fn run(setup: Setup, limit: Duration) -> Download {
  spoiled = ByteSet.of(Range { start: 0, end: setup.spoiled })
  var download = Download { setup, director: start(setup), spoiled }
  while download.director.status() != :complete {
    if download.now >= limit { return download }
    download.add_mirrors()
    if not setup.plans_first { download.recheck() }
    download.follow_orders()
    if setup.plans_first { download.recheck() }
    download.now += setup.tick
    for connection in replace(edit download.open, []) { download.serve(connection) }
  }

  expect download.corrupt.is_empty()
  download
}

fn Download.add_mirrors(edit self) {
  while @setup.servers.get(@mirrors) is some(server) and server.joins <= @now {
    _ = @director.add_mirror()
    @mirrors += 1
  }
}

fn Download.recheck(edit self) {
  for check in @director.rechecks(@setup.rechecks) { @answer(check) }
}

fn Download.follow_orders(edit self) {
  for order in @director.plan(@now) {
    match order {
      :fetch(request, range) => {
        Range { start, end } = range
        @open.push(Connection {
          request,
          start,
          reported: start,
          next: start,
          end,
          opened: @now,
          heard: @now,
        })

        @largest_request = max(@largest_request, range.size())
      }
      :shorten(request, end) => {
        edit connection = @open.first_where(it => it.request == request) else panic("it's open")
        connection.end = end
      }
      :cancel(request) => @open.retain(connection => connection.request != request)
    }
  }
}

// Runs a connection for one tick, and puts it back if it's still open.
fn Download.serve(edit self, connection: Connection) {
  server = @setup.servers[Int(connection.request.mirror)]
  fault = server.fault_at(@now)
  if fault is :unreachable or (fault is :goes_out(spells) and spells.has(@now)) {
    return @director.stalled(connection.request, @now)
  }

  age = @now - connection.opened
  var full_pace = server.pace * @setup.tick.ms() / 1000
  if server.round_trip is some(round_trip) {
    full_pace = server.sent_by(age, round_trip) - server.sent_by(age - @setup.tick, round_trip)
  } else if age <= server.delay {
    return @open.push(connection)
  }

  block_size = @setup.block_size
  size = match fault {
    :no_fault | :unreachable | :goes_out(_) => full_pace
    :pauses(spells) => if spells.has(@now) { 0 } else { full_pace }
    :goes_silent(since) => if @now <= since { full_pace } else { 0 }
    :trickles(since) => if @now <= since { full_pace } else { Int(@now - connection.heard >= 10s) }
    :slows_down(since, pace) => if @now <= since {
      full_pace
    } else {
      pace * @setup.tick.ms() / 1000
    }
    :cuts_blocks_short => min(full_pace, block_size - 1 - connection.next % block_size)
    :drops_after(limit) => (connection.start + limit - connection.next).clamp(0, full_pace)
  }

  if size == 0 {
    is_timed_out = @setup.timeout is some(timeout) and @now - connection.heard >= timeout
    if is_timed_out or fault is :cuts_blocks_short | :drops_after(_) {
      @director.stalled(connection.request, @now)
    } else {
      @open.push(connection)
    }

    return
  }

  range = Range { start: connection.reported, end: connection.next + size }
  if range.size() < @setup.least_report and range.end < connection.end {
    return @open.push(Connection { ..connection, next: range.end, heard: @now })
  }

  var start = range.start
  while start < range.end {
    end = start + min(range.end - start, @setup.largest_report)
    if not @report(connection.request, Range { start, end }, server.lies) { return }
    start = end
  }

  @open.push(Connection { ..connection, reported: range.end, next: range.end, heard: @now })
}

// Reports some bytes and answers their checks. Returns whether to read on.
fn Download.report(edit self, request: RequestId, range: Range, is_wrong: Bool) -> Bool {
  receipt = @director.received(request, "v1", range, @now)
  if receipt.write is some(write) {
    if is_wrong { @corrupt.add(write) } else { @corrupt.remove(write) }
  }

  for check in receipt.checks { @answer(check) }
  receipt.wants_more
}

fn Download.answer(edit self, check: Check) {
  passed = not (@corrupt.overlaps(check.block) or @spoiled.overlaps(check.block))
  _ = @director.checked(check, passed)
  @spoiled.remove(check.block)
}
