// Measures how much time a reply loses before it's at its full pace. A new connection sends little
// at first, and doubles that with each round trip.

import ./byte_set { Offset }

// The wait for a first byte is a round trip or more, and this many of those bring a connection to
// 60 MB in each. Any more time was lost in some other way, such as a pause.
const most_doublings = 12.0

// The times are in seconds since the request.
pub type Ramp {
  bytes: F64 = 0.0,
  first_report_at: F64 = 0.0,
  // How many bytes had arrived when their number last doubled, and when that was.
  doubled_to: F64 = 0.0,
  doubled_at: F64 = 0.0,
  // How much sooner they'd have come, if they had all come at the pace of that doubling. For a
  // steady mirror, that's its delay.
  pub readonly seconds_lost: F64 = 0.0,
}

pub fn Ramp.new() -> Ramp { Ramp {} }

pub fn Ramp.record(edit self, bytes: Offset, at: F64) {
  @bytes += F64(bytes)
  if @doubled_to == 0.0 {
    @first_report_at = at
  } else if @bytes >= 2.0 * @doubled_to {
    seconds_per_byte = (at - @doubled_at) / (@bytes - @doubled_to)
    @seconds_lost = min(at - @bytes * seconds_per_byte, @first_report_at * (1.0 + most_doublings))
  } else {
    return
  }

  @doubled_to = @bytes
  @doubled_at = at
}
