// A simulated mirror, and what its connection does in each tick of a timed download.

import /src/byte_set { Offset }
import /src/file { Positive }
import /src/meter { Time }
import /src/mirror { RequestId }

pub type Fault =
  | no_fault
  // From this time on, it keeps its connections open and sends nothing.
  | goes_silent(Time)
  // From this time on, it sends a byte every 10 s, which is too often for a timeout.
  | trickles(Time)
  // From this time on, it sends at this pace.
  | slows_down(Time, pace: Int)
  // It closes the connection whenever it gets to a block's last byte.
  | cuts_blocks_short
  // It closes each connection after this many bytes.
  | drops_after(Int)
  // It can't be reached, so each request to it is reported as a stall.
  | unreachable
  // It's out during these spells.
  | goes_out(Spells)
  // Nothing arrives during these spells, and it then goes on where it stopped.
  | pauses(Spells)

// The last `length` of each period, or that much `earlier`.
pub data Spells { length: Duration, period: Duration = 1m, earlier: Duration = 0s }

fn Spells.has(self, now: Time) -> Bool {
  (now + @earlier).ms() % @period.ms() >= (@period - @length).ms()
}

pub data Server {
  // In bytes per second.
  pace: Int,
  delay: Duration = 80ms,
  // If it has a round trip, its connections begin as TCP's do, in place of that delay. The first
  // bytes come together after `handshake` round trips, and twice as many after each further one.
  round_trip: Duration? = none,
  handshake: Int = 2,
  lies: Bool = false,
  fault: Fault = :no_fault,
  // After this time, it has this fault instead.
  later: (Time, Fault)? = none,
  // When it's added, which is never before the servers that are listed before it.
  joins: Time = 0s,
}

fn Server.fault_at(self, now: Time) -> Fault {
  if @later is some((since, fault)) and now > since { fault } else { @fault }
}

// How many bytes a connection with this round trip has sent by this age.
fn Server.sent_by(self, age: Duration, round_trip: Duration) -> Int {
  var sent = 0, burst = 14_600, due = round_trip * @handshake
  while due <= age {
    if burst >= @pace * round_trip.ms() / 1000 { return sent + @pace * (age - due).ms() / 1000 }
    sent += burst
    burst *= 2
    due += round_trip
  }

  sent
}

// How much longer a large request takes than its bytes would at the server's pace.
pub fn start_up_time(server: Server) -> Duration {
  round_trip = server.round_trip else return server.delay
  1m - 1s * server.sent_by(1m, round_trip) / server.pace
}

// The bytes before `next` have arrived, and those before `reported` have been reported.
pub data Connection {
  request: RequestId,
  start: Offset,
  reported: Offset,
  next: Offset,
  end: Offset,
  opened: Time,
  heard: Time,
}

// What a connection does in one tick. It's `in_delay` until its server answers.
pub type Activity = in_delay | silent | sends(bytes: Int) | closes

pub fn Server.activity(
  self,
  connection: Connection,
  block_size: Positive,
  tick: Duration,
  now: Time,
) -> Activity {
  fault = @fault_at(now)
  if fault is :unreachable or (fault is :goes_out(spells) and spells.has(now)) { return :closes }
  healthy = @bytes_in_tick(now - connection.opened, tick) else return :in_delay
  bytes = match fault {
    :no_fault | :unreachable | :goes_out(_) => healthy
    :pauses(spells) => if spells.has(now) { 0 } else { healthy }
    :goes_silent(since) => if now <= since { healthy } else { 0 }
    :trickles(since) => if now <= since { healthy } else { Int(now - connection.heard >= 10s) }
    :slows_down(since, pace) => if now <= since { healthy } else { pace * tick.ms() / 1000 }
    :cuts_blocks_short => min(healthy, block_size - 1 - connection.next % block_size)
    :drops_after(limit) => (connection.start + limit - connection.next).clamp(0, healthy)
  }

  if bytes > 0 { return :sends(bytes) }
  if fault is :cuts_blocks_short | :drops_after(_) { :closes } else { :silent }
}

// What a connection with no fault sends in the tick that ends at this age, or none in its delay.
fn Server.bytes_in_tick(self, age: Duration, tick: Duration) -> Int? {
  if @round_trip is some(round_trip) {
    return @sent_by(age, round_trip) - @sent_by(age - tick, round_trip)
  }

  if age <= @delay { none } else { @pace * tick.ms() / 1000 }
}
