// Measures how long a mirror takes to answer a request, and how fast it then sends.

import ./byte_set { Offset }
import ./ramp { Ramp }

// The time since a start of the installer's choice, by a clock that doesn't jump.
pub type Time = Duration where it >= 0s

// A reading counts half as much after this long, so a mirror that slows down is soon noticed.
const half_life = 1s

// A reply can arrive within one tick of the installer's clock. It's taken to have needed this long.
const shortest_time = 1ms

// A pace that was measured longer ago than this may no longer hold.
const shelf_life = 30s

// A longer delay earns no larger requests, and is never assumed until a reply has shown it.
pub const longest_delay = 5s

// How many reports of bytes the latest request has had, and how long the first one took to come.
type Reports = no_reports | one_report(wait: Duration) | several_reports

pub type Meter {
  // The bytes that the mirror delivered lately, and the time that it spent on sending them.
  bytes: F64 = 0.0,
  seconds: F64 = 0.0,
  // The rest of the latest request's time, which is taken as delay. It fades like those.
  seconds_waited: F64 = 0.0,
  // The time from a request to its first byte. It's 0 until a reply has shown it.
  pub readonly delay: Time = 0s,
  // When the latest request was made, and how its reply has gone.
  asked_at: Time = 0s,
  reports: Reports = :no_reports,
  ramp: Ramp = Ramp(),
  pub readonly read_at: Time = 0s,
}

pub fn Meter.new() -> Meter { Meter {} }

// Begins to wait for a reply, and skips the time for which the mirror had nothing to do.
pub fn Meter.start_request(edit self, now: Time) {
  @asked_at = now
  @reports = :no_reports
  @ramp = Ramp()
  @seconds_waited = 0.0
  @read_at = now
}

pub fn Meter.is_waiting(self) -> Bool { @reports is :no_reports }

// Records a part of a reply.
pub fn Meter.record(edit self, bytes: Offset, now: Time) {
  @ramp.record(bytes, (now - @asked_at).float_seconds())
  elapsed = now - @read_at
  if @is_waiting() {
    @reports = :one_report(elapsed)
    return @add_first(bytes, max(@delay, longest_delay), now)
  }

  // The first report also had to wait for its own bytes, for about as long as the second did.
  if @reports is :one_report(wait) { @delay = max(wait - elapsed, 0s) }
  @reports = :several_reports
  @add(bytes, elapsed.float_seconds(), now)
}

// Records a reply that came in one report. That doesn't show its delay, so the caller gives one.
pub fn Meter.record_whole(edit self, bytes: Offset, delay: Time, now: Time) {
  @delay = delay
  @reports = :one_report(now - @read_at)
  @add_first(bytes, delay, now)
}

// Records that nothing has arrived since the last reading. A mirror's usual delay doesn't count.
pub fn Meter.record_silence(edit self, now: Time) {
  @read_at = min(@due(), now)
  @add(0, (now - @read_at).float_seconds(), now)
}

// Records that a reply broke off. Its delay then counts against the pace, since a mirror that keeps
// breaking off has to be waited for again and again.
pub fn Meter.record_stall(edit self, now: Time) {
  @record_silence(now)
  @seconds += replace(edit @seconds_waited, 0.0)
}

// A reply's first bytes were sent in some part of the wait for them. They're taken to have come at
// the known pace, as far as that and the delay allow, so a burst can't make a mirror look fast.
fn Meter.add_first(edit self, bytes: Offset, delay: Duration, now: Time) {
  elapsed = now - @read_at
  at_known_pace = seconds_to_send(bytes, @pace())
  seconds = max(at_known_pace, (elapsed - delay).float_seconds())
  @add(bytes, min(seconds, elapsed.float_seconds()), now)
}

fn Meter.add(edit self, bytes: Offset, seconds: F64, now: Time) {
  elapsed = (now - @read_at).float_seconds()
  weight = F64(0.5).pow(elapsed / half_life.float_seconds())
  @bytes = @bytes * weight + F64(bytes)
  @seconds = @seconds * weight + seconds
  @seconds_waited = @seconds_waited * weight + (elapsed - seconds)
  @read_at = now
}

// When the mirror should next be sending.
fn Meter.due(self) -> Time {
  if @is_waiting() { @read_at + @delay } else { @read_at }
}

// How much of its usual delay the mirror still has to wait out.
pub fn Meter.delay_left(self, now: Time) -> Duration { max(@due() - now, 0s) }

// The seconds that its latest reply lost by beginning slowly, on top of its delay.
fn Meter.slow_start(self) -> F64 { max(@ramp.seconds_lost - @delay.float_seconds(), 0.0) }

// The seconds that each request costs it. That all counts toward when it would finish a tail.
pub fn Meter.start_up(self) -> F64 { @delay.float_seconds() + @slow_start() }

// The part of that which a request's size has to make up for. A longer delay is waited out like any
// other, but earns no larger requests.
pub fn Meter.capped_start_up(self) -> F64 {
  min(@delay, longest_delay).float_seconds() + @slow_start()
}

// The bytes per second at the last reading. It's 0 until a byte has arrived.
pub fn Meter.pace(self) -> F64 { @bytes / max(@seconds, shortest_time.float_seconds()) }

// The pace of a mirror that has been working since the last reading, and has delivered nothing.
pub fn Meter.pace_at(self, now: Time) -> F64 {
  var meter = copy self
  meter.record_silence(now)
  meter.pace()
}

pub fn Meter.is_recent(self, now: Time) -> Bool {
  (@bytes > 0.0 or @seconds > 0.0) and now - @read_at < shelf_life
}

// How long some bytes take at a pace. That's infinite for a pace of 0, which is what a mirror has
// until it delivers, so any mirror that's sending compares as faster.
pub fn seconds_to_send(bytes: Offset, pace: F64) -> F64 { F64(bytes) / pace }
