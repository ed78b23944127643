// Decides how much of a slow mirror's job an idle mirror should take.

import ./byte_set { Range }
import ./file { File }
import ./meter { Time }
import ./mirror { Mirror }
import ./options { Options }
import ./tries { guess_pace, is_due_for_try }

// A mirror of unknown pace only begins a block again if the holder still needs this many times as
// long as it has sent for. A wrong guess then wastes little.
const odds_for_a_guess = 8.0

// Returns the tail of the holder's job that the taker should fetch, if that would save time.
// It starts before the job's next byte if a single-source block has to be begun again.
pub fn tail_to_move(
  holder: Mirror,
  taker: Mirror,
  file: File,
  options: Options,
  now: Time,
) -> Range? {
  claim if result is some(moved) { holder.job is some(held) and held.can_give_up(moved, file) }

  job = try holder.job
  if not holder.has_had_time(taker, options, now) { return none }

  is_guess = is_due_for_try(taker.meter, now)
  slow = holder.meter.pace_at(now)
  fast = if is_guess { guess_pace(taker.meter, slow, options) } else { taker.meter.pace() }

  // A taker with a lower pace is still the faster one if it could fetch the whole job sooner.
  // One that's on try may yet turn out to be.
  size = job.remaining.size()
  if size == 0 { panic("a job ends with its last byte") }
  alone = holder.seconds_left(now)
  taker_delay = taker.meter.delay.float_seconds() + taker.meter.slow_start()
  is_slower = fast <= slow and taker_delay + F64(size) / fast >= alone
  if is_slower and not taker.is_on_try() { return none }

  // The holder keeps what it can fetch in the time that the taker needs for the rest.
  holder_delay = holder.meter.delay_left(now).float_seconds()
  head_start = (taker_delay - holder_delay) * fast
  kept = ((F64(size) + head_start) * slow / (slow + fast)).to_int_clamped(0, size - 1)
  share = size - kept
  var cut = job.remaining.end - min(share, options.request_size(taker.meter))
  if job.is_single_source { cut = file.block_start(cut) }

  // A pause isn't held against a holder whose progress would be discarded. If it keeps its block,
  // the taker may still have the later ones.
  patience = options.patience.float_seconds()
  if cut < job.remaining.start {
    needed = min(alone, F64(size) / job.pace_between_pauses(now))
    is_wild_guess = is_guess and needed < odds_for_a_guess * job.seconds_sending
    if is_wild_guess or needed - taker_delay - F64(job.remaining.end - cut) / fast < patience {
      cut = file.block_at(job.remaining.start).end
      if cut >= job.remaining.end { return none }
    }
  }

  // Both mirrors have to finish well before the holder would have alone. The taker's share may
  // take it several requests, so all of that counts, however small the first one is.
  tail = Range { start: cut, end: job.remaining.end }
  spared = if tail.size() < size { F64(max(tail.size(), share)) / slow } else { alone }
  saving = min(spared, alone - taker_delay - F64(tail.size()) / fast)
  if saving < patience { none } else { tail }
}
