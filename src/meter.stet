// Measures a mirror's pace.

import ./byte_set { Offset }

// The time since a start of the installer's choice, by a clock that doesn't jump.
pub type Time = Duration where it >= 0s

// A reading counts half as much after this long, so a mirror that slows down is soon noticed.
const half_life = 1s

// A reply can arrive within one tick of the installer's clock. It's taken to have needed this long.
const shortest_time = 1ms

// A pace that was measured longer ago than this may no longer hold.
const shelf_life = 30s

// The bytes that a mirror delivered lately, and the time that it took, including each reply's
// delay.
pub type Meter { bytes: F64 = 0.0, seconds: F64 = 0.0, pub readonly read_at: Time = 0s }

pub fn Meter.new() -> Meter { Meter {} }

// Skips the time for which the mirror had nothing to do.
pub fn Meter.resume(edit self, now: Time) { @read_at = now }

// Records the bytes that have arrived since the last reading.
pub fn Meter.record(edit self, bytes: Offset, now: Time) {
  elapsed = (now - @read_at).float_seconds()
  weight = F64(0.5).pow(elapsed / half_life.float_seconds())
  @bytes = @bytes * weight + F64(bytes)
  @seconds = @seconds * weight + elapsed
  @read_at = now
}

// The bytes per second at the last reading. It's 0 until a byte has arrived.
pub fn Meter.pace(self) -> F64 { @bytes / max(@seconds, shortest_time.float_seconds()) }

// The pace of a mirror that has been working since the last reading, and has delivered nothing.
pub fn Meter.pace_at(self, now: Time) -> F64 {
  var meter = copy self
  meter.record(0, now)
  meter.pace()
}

pub fn Meter.is_recent(self, now: Time) -> Bool {
  (@bytes > 0.0 or @seconds > 0.0) and now - @read_at < shelf_life
}
