// Decides how much of a slow mirror's job a free mirror should take. The first is the holder, and
// the second is the taker.

import ./byte_set { Range }
import ./file { File, Positive }
import ./meter { Time, seconds_to_send }
import ./mirror { Job, Mirror }
import ./options { Options }
import ./tries { guess_pace, is_due_for_try }

// A mirror of unknown pace only begins a block again if the holder still needs this many times as
// long as it has sent for. A wrong guess then wastes little.
const odds_for_a_guess = 8.0

// Returns the tail of the holder's job that the taker should fetch, if that would save time.
// It starts before the job's next byte if a single-source block has to be begun again.
pub fn tail_to_move(
  holder: Mirror,
  taker: Mirror,
  file: File,
  options: Options,
  now: Time,
) -> Range? {
  claim if result is some(moved) { holder.job is some(held) and held.can_give_up(moved, file) }

  job = try holder.job
  if not holder.has_had_time(taker, options, now) { return none }

  // A slower taker that's on try may yet turn out to be the faster one.
  forecast = Forecast(holder, taker, options, now)
  if forecast.is_taker_slower() and not taker.is_on_try() { return none }

  // Its pace may be a guess, so it's given no more at once than the pace that it has shown earns.
  share = forecast.taker_share()
  wanted = job.tail(min(share, options.request_size(taker.meter)), file)

  // If the holder's block isn't worth beginning again, the taker may still have the later ones.
  least_seconds = options.patience.float_seconds()
  leaves_block =
    wanted.start < job.remaining.start and forecast.should_wait_for(job, wanted, least_seconds, now)
  tail = if leaves_block { try job.later_blocks(file) } else { wanted }

  if forecast.seconds_saved(tail, share) < least_seconds { none } else { tail }
}

// What's expected of the two mirrors. Paces are in bytes per second.
type Forecast {
  bytes_left: Positive,
  holder_pace: F64,
  // The seconds until the holder's next byte is due, and until it would finish with no help.
  holder_wait_seconds: F64,
  holder_seconds_left: F64,
  taker_pace: F64,
  is_taker_pace_a_guess: Bool,
  taker_start_up_seconds: F64,
}

fn Forecast.new(holder: Mirror, taker: Mirror, options: Options, now: Time) -> Forecast {
  bytes_left = holder.current_job().remaining.size()
  if bytes_left == 0 { panic("a job ends with its last byte") }
  holder_pace = holder.meter.pace_at(now)
  is_guess = is_due_for_try(taker.meter, now)
  taker_pace = if is_guess {
    guess_pace(taker.meter, holder_pace, options)
  } else {
    taker.meter.pace()
  }

  Forecast {
    bytes_left,
    holder_pace,
    holder_wait_seconds: holder.meter.delay_left(now).float_seconds(),
    holder_seconds_left: holder.seconds_left(now),
    taker_pace,
    is_taker_pace_a_guess: is_guess,
    taker_start_up_seconds: taker.meter.start_up(),
  }
}

// A taker with a lower pace is still the faster one if it could fetch the whole job sooner.
fn Forecast.is_taker_slower(self) -> Bool {
  @taker_pace <= @holder_pace
    and @taker_start_up_seconds + seconds_to_send(@bytes_left, @taker_pace) >= @holder_seconds_left
}

// How many bytes the taker should have for both to finish together. The holder's share is what it
// can fetch in the time that the taker needs for the rest.
fn Forecast.taker_share(self) -> Positive {
  claim result <= @bytes_left

  // The paces can't both be 0, since a taker with none is the slower one, and isn't on try.
  head_start_bytes = (@taker_start_up_seconds - @holder_wait_seconds) * @taker_pace
  holder_share = (F64(@bytes_left) + head_start_bytes) * @holder_pace / (@holder_pace + @taker_pace)
  @bytes_left - holder_share.to_int_clamped(0, @bytes_left - 1)
}

// Whether the holder should be left the block that it has begun, when this tail would discard that
// progress. A pause isn't held against it then, so it's judged by its pace between pauses too.
fn Forecast.should_wait_for(self, job: Job, tail: Range, least_seconds: F64, now: Time) -> Bool {
  holder_seconds =
    min(@holder_seconds_left, seconds_to_send(@bytes_left, job.pace_between_pauses(now)))
  is_well_under_way = holder_seconds < odds_for_a_guess * job.seconds_sending
  if @is_taker_pace_a_guess and is_well_under_way { return true }
  @seconds_ahead(tail, holder_seconds) < least_seconds
}

// Both mirrors have to finish sooner than the holder would have alone. The taker's share may take
// it several requests, so the holder is spared all of that, however small this tail is.
fn Forecast.seconds_saved(self, tail: Range, share: Positive) -> F64 {
  holder_seconds_spared = if tail.size() < @bytes_left {
    seconds_to_send(max(tail.size(), share), @holder_pace)
  } else {
    @holder_seconds_left
  }

  min(holder_seconds_spared, @seconds_ahead(tail, @holder_seconds_left))
}

// By how many seconds the taker would finish this tail before a holder that needs `holder_seconds`.
fn Forecast.seconds_ahead(self, tail: Range, holder_seconds: F64) -> F64 {
  holder_seconds - @taker_start_up_seconds - seconds_to_send(tail.size(), @taker_pace)
}
