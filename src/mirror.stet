// One mirror, and the request that it's working on.

import ./byte_set { Offset, Range }
import ./file { File, Positive }
import ./history { MirrorId }
import ./meter { Meter, Time, seconds_to_send }
import ./options { Options }
import ./tries { TryStage }

// Names a request. No two of a Director's requests have the same number.
pub data RequestId { mirror: MirrorId, number: Int }

pub data Job {
  // It has none while its block is reserved for a mirror that has stalled partway through it.
  request: RequestId?,
  // The bytes that are still to come.
  remaining: Range,
  // Each of its blocks has to come from one mirror, so it can't change hands within a block.
  is_single_source: Bool,
  started: Time,
  // The bytes that have come, and how much of its age its mirror has spent on sending them.
  bytes_sent: F64 = 0.0,
  seconds_sending: F64 = 0.0,
}

pub fn Job.age(self, now: Time) -> F64 { (now - @started).float_seconds() }

// Records the bytes that came in these last seconds, and the recent pace that they leave. A mirror
// that's at under half of the job's average pace doesn't count as sending.
fn Job.record(edit self, bytes: Offset, seconds: F64, pace: F64, now: Time) {
  @bytes_sent += F64(bytes)
  if 2.0 * pace * @age(now) >= @bytes_sent { @seconds_sending += seconds }
}

// Its mirror's pace while sending, or 0 once that's been for no more than half of its age.
pub fn Job.pace_between_pauses(self, now: Time) -> F64 {
  if 2.0 * @seconds_sending > @age(now) { @bytes_sent / @seconds_sending } else { 0.0 }
}

// Whether it's partway through a block that another mirror would have to begin again.
pub fn Job.has_progress_to_lose(self, file: File) -> Bool {
  @is_single_source and file.block_start(@remaining.start) < @remaining.start
}

// What another mirror would have to fetch in place of a single-source job.
pub fn Job.unfinished_blocks(self, file: File) -> Range {
  Range { ..@remaining, start: file.block_start(@remaining.start) }
}

// Its last `size` bytes. A single-source job's tail reaches back to the start of their block.
pub fn Job.tail(self, size: Positive, file: File) -> Range {
  require size <= @remaining.size()

  start = @remaining.end - size
  Range { ..@remaining, start: if @is_single_source { file.block_start(start) } else { start } }
}

// What remains after the block that it's in, if anything does.
pub fn Job.later_blocks(self, file: File) -> Range? {
  start = file.block_at(@remaining.start).end
  if start < @remaining.end { Range { ..@remaining, start } } else { none }
}

// A single-source job can only be cut at a block's start, which may be one that it has passed.
pub spec fn Job.can_give_up(self, tail: Range, file: File) -> Bool {
  tail.start < tail.end
    and tail.end == @remaining.end
    and if @is_single_source {
      file.is_boundary(tail.start) and file.block_start(@remaining.start) <= tail.start
    } else {
      @remaining.start <= tail.start
    }
}

// Whether a mirror is given work, or else why it was set aside.
pub type Standing =
  // It's given work, though it may be resting after a stall.
  | active
  // It stalled too many times in a row.
  | unresponsive
  // It gave this label, which isn't the wanted version's.
  | other_version(Text)
  // It supplied the whole of a block that failed its check.
  | blamed

// Losses can come quickly, and each doubles a wait. So only this many count, or a bad minute would
// keep a mirror from working for years.
const max_losses = 6

type Losses = Int where 0 <= it <= max_losses

pub data Mirror {
  id: MirrorId,
  standing: Standing = :active,
  job: Job? = none,
  meter: Meter = Meter(),
  // It supplied a part of a bad block, and hasn't finished a single-source job since.
  is_suspect: Bool = false,
  // The number of stalls since its last new byte, or since it was last due for a try.
  stalls: Int = 0,
  // The number of jobs that it has dropped or had taken from it whole, since it last finished one.
  losses: Losses = 0,
  // How many of those were taken from it. This needs no limit, as each took as long as it earns.
  times_outrun: Int = 0,
  try_stage: TryStage = :no_try,
  // The length of its latest rest, and when that ends.
  rest: Duration = 0s,
  rests_until: Duration = 0s,
}

pub fn Mirror.is_active(self) -> Bool { @standing is :active }

// Whether it can be given a job: it's active, has none, and isn't resting.
pub fn Mirror.is_free(self, now: Time) -> Bool {
  @is_active() and @job is none and @rests_until <= now
}

// Whether it has rested, and should continue with the block that's reserved for it.
pub fn Mirror.is_due_to_continue(self, now: Time) -> Bool {
  @is_active() and @job is some(job) and job.request is none and @rests_until <= now
}

pub fn Mirror.is_working_on(self, request: RequestId) -> Bool { @job?.request == request }

pub spec fn Mirror.is_fetching(self, byte: Int) -> Bool {
  @job is some(job) and job.remaining.has(byte)
}

// Whether it has a single-source job, which has delivered this byte of the block that it's in.
pub spec fn Mirror.has_begun_with(self, byte: Int, file: File) -> Bool {
  @job is some(job)
    and job.is_single_source
    and file.block_start(job.remaining.start) <= byte < job.remaining.start
}

// The job of a mirror that has one. Its request may be open, or its block reserved.
pub fn Mirror.current_job(self) -> edit Job { @job else panic("the mirror has a job") }

pub fn Mirror.start(edit self, job: Job, now: Time) {
  @try_stage = :no_try
  @job = job
  @meter.start_request(now)
}

// Starts on a tail of another mirror's job, which may begin a try or go on with one.
pub fn Mirror.start_tail(edit self, job: Job, now: Time) {
  stage = @try_stage.next(@meter, now)
  @start(job, now)
  @try_stage = stage

  // Stalls that are this far apart aren't in a row, since it may have been working between them.
  if stage is :first_tail { @stalls = 0 }
}

pub fn Mirror.is_on_try(self) -> Bool { @try_stage.goes_on(@meter) }

// Records that a part of the reply has arrived, as far as `end`.
pub fn Mirror.deliver(edit self, end: Offset, now: Time) {
  require @job is some(job) and job.remaining.start < end

  bytes = end - @current_job().remaining.start
  seconds = (now - @meter.read_at).float_seconds()
  @meter.record(bytes, now)
  @stalls = 0
  if end >= @current_job().remaining.end { return @finish_job() }
  @current_job().remaining.start = end
  @current_job().record(bytes, seconds, @meter.pace(), now)
}

// Records that all of the reply has arrived at once, after what's taken to be this delay.
pub fn Mirror.deliver_whole(edit self, delay: Time, now: Time) {
  @meter.record_whole(@current_job().remaining.size(), delay, now)
  @stalls = 0
  @finish_job()
}

fn Mirror.finish_job(edit self) {
  if @current_job().is_single_source { @is_suspect = false }
  @losses = 0
  @times_outrun = 0
  @job = none
}

pub fn Mirror.record_stall(edit self, options: Options, now: Time) {
  @meter.record_stall(now)
  @stalls += 1
  @rest = if @stalls == 1 { options.first_rest } else { @rest * 2 }
  @rests_until = now + @rest
  if @stalls >= options.max_stalls { @standing = :unresponsive }
}

pub fn Mirror.record_loss(edit self) { @losses = min(@losses + 1, max_losses) }

// Free mirrors are offered work in this order. Those that keep losing their jobs go last, or they
// could pass the last bytes among themselves for ever, and those with the most losses take turns.
// Otherwise it's suspects, and then the fastest.
pub fn Mirror.place_in_line(self) -> (Int, Duration, Bool, F64) {
  last_heard = if @losses == max_losses { @meter.read_at } else { 0s }
  (@losses, last_heard, not @is_suspect, -@meter.pace())
}

// Whether its job has run for long enough for the taker to split it. That doubles each time that
// it's outrun, or a mirror that's slow to answer might never get to. It doubles with each of the
// taker's losses too, or a broken mirror could go on interrupting one that works.
pub fn Mirror.has_had_time(self, taker: Mirror, options: Options, now: Time) -> Bool {
  doublings = max(@times_outrun, max(taker.times_outrun, taker.losses))
  @current_job().age(now) >= options.patience.float_seconds() * F64(2.0).pow(F64(doublings))
}

// How long its job should still take. That's infinite if its pace is 0.
pub fn Mirror.seconds_left(self, now: Time) -> F64 {
  sending = seconds_to_send(@current_job().remaining.size(), @meter.pace_at(now))
  @meter.delay_left(now).float_seconds() + sending
}

// Gives up the part of its job from `cut` on, which may be all of it.
pub fn Mirror.give_up(edit self, cut: Offset, now: Time) {
  if cut > @current_job().remaining.start {
    @current_job().remaining.end = cut
  } else {
    @meter.record_silence(now)
    @record_loss()
    @times_outrun += 1
    @job = none
  }
}

pub fn Mirror.reinstate(edit self) {
  @standing = :active
  @stalls = 0
  @rests_until = 0s
}
