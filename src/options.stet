// The settings that tune a download. None of them affects what counts as complete, or who's blamed.

import ./file { Positive }
import ./meter { Meter }

// A request should keep its mirror sending for at least this many times its start-up time.
const sending_per_start_up = 5.0

// It may be cut to this many, to end with a block.
const least_sending_per_start_up = 4.0

pub type Interval = Duration where it > 0s

// Settings that tune a download.
pub data Options {
  // How long a request should keep its mirror sending. It's longer for one that's slow to answer.
  request_time: Interval = 2s,
  // The size in bytes of a mirror's first request, and the least that its pace can earn it.
  min_request: Positive = 256 * 1024,
  // The most bytes that a mirror's pace can earn it.
  max_request: Positive = 256 * 1024 * 1024,
  // How long a request runs before it can be split, and the least time that a split has to save.
  patience: Interval = 500ms,
  // How long a mirror rests after a stall. It doubles with each stall in a row.
  first_rest: Interval = 1s,
  // A mirror is set aside after this many stalls in a row, with no new byte between them.
  max_stalls: Positive = 5,
} where min_request <= max_request

// How many bytes to ask of a mirror with this pace and start-up time.
pub fn Options.request_size(self, meter: Meter) -> Positive {
  seconds = max(@request_time.float_seconds(), meter.capped_start_up() * sending_per_start_up)
  (meter.pace() * seconds).to_int_clamped(@min_request, @max_request)
}

// The most to ask for in whole blocks. That's one at least, and rounding down to a block's end
// still leaves what's worth the mirror's start-up time, as far as `max_request` allows.
pub fn Options.refetch_size(self, meter: Meter, block_size: Positive) -> Positive {
  claim result >= block_size

  worthwhile = min(least_worth_asking(meter).saturating_add(block_size - 1), @max_request)
  max(@request_size(meter), max(worthwhile, block_size))
}

// The fewest bytes that are worth this mirror's start-up time.
pub fn least_worth_asking(meter: Meter) -> Positive {
  seconds = meter.capped_start_up() * least_sending_per_start_up
  (meter.pace() * seconds).to_int_clamped(1, Int.max_value())
}

// The pace that a first request suits.
pub fn Options.starting_pace(self) -> F64 { F64(@min_request) / @request_time.float_seconds() }
