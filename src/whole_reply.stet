// The rule for a reply that's reported whole, which doesn't show where its delay ended and its
// sending began. A small one's wait is taken as all delay, since only a larger request can show
// otherwise. A larger one can only shorten the delay.

import ./byte_set { Offset }
import ./file { File }
import ./meter { Time, longest_delay }
import ./mirror { Mirror }
import ./options { Options }

// Whether a report that reaches `end` is both the first and the last of this mirror's reply.
pub fn is_whole_reply(mirror: Mirror, end: Offset) -> Bool {
  mirror.meter.is_waiting() and end >= mirror.current_job().remaining.end
}

// The delay that a mirror is taken to have, once all of its job has arrived in one report.
pub fn delay_after_whole_reply(
  mirror: Mirror,
  has_refetches_waiting: Bool,
  file: File,
  options: Options,
  now: Time,
) -> Time {
  wait = (now - mirror.meter.read_at).clamp(0s, longest_delay)
  if is_small(mirror, has_refetches_waiting, file, options) { return wait }
  min(wait, mirror.meter.delay)
}

// Whether its job is of a size that its requests would be stuck at, if its delay were taken for
// slowness. That's `min_request`, or one block for a single-source job. A lone block doesn't count
// once the delay is known, or it would make a slow mirror look distant.
fn is_small(mirror: Mirror, has_refetches_waiting: Bool, file: File, options: Options) -> Bool {
  job = mirror.current_job()
  counts_as_block = job.is_single_source and (has_refetches_waiting or mirror.meter.delay == 0s)
  job.remaining.size() <= options.min_request
    or (counts_as_block and job.remaining.size() <= file.block_size)
}
