// Decides which mirror fetches what. Each missing byte is either unassigned, or in one mirror's
// job.

import ./byte_set { ByteSet, Offset, Range }
import ./file { File }
import ./history { MirrorId }
import ./ledger { Ledger }
import ./meter { Time }
import ./mirror { Job, Mirror, RequestId, Standing }
import ./options { Options }

// Something for the installer to do.
pub type Order =
  // Request this range from the mirror `request.mirror`.
  | fetch(request: RequestId, range: Range)
  // Close this request. Anything more that it delivers is ignored.
  | cancel(RequestId)

// Why a call was refused. It has changed nothing.
pub type Refusal =
  // This Director has no such mirror.
  | unknown_mirror(MirrorId)
  // A request's bytes have to be reported in order, and this is the next one that it needs.
  | skipped_bytes(next: Offset)

Refusal is Shown {
  fn text(self) -> Text {
    match self {
      :unknown_mirror(id) => "there's no mirror {Int(id)}"
      :skipped_bytes(next) => "the range skips byte {next}, which the request needs next"
    }
  }
}

pub type Schedule {
  options: Options,
  mirrors: List<Mirror> = [],
  unassigned: ByteSet,
  // The orders that the installer hasn't been given yet.
  orders: List<Order> = [],
  next_request: Int = 0,
  now: Time = 0s,
}

pub fn Schedule.new(file: File, options: Options) -> Schedule {
  Schedule { options, unassigned: ByteSet.of(file.whole()) }
}

pub fn Schedule.add_mirror(edit self) -> MirrorId {
  id = MirrorId(@mirrors.size)
  @mirrors.push(Mirror { id })
  id
}

pub fn Schedule.mirror(self, id: MirrorId) -> edit Mirror {
  @mirrors.get(Int(id)) else panic("an id is checked where it comes in")
}

pub fn Schedule.check_id(self, id: MirrorId) {
  if not 0 <= Int(id) < @mirrors.size { fail Refusal.unknown_mirror(id) }
}

pub fn Schedule.is_open(self, request: RequestId) -> Bool {
  @mirror(request.mirror).is_working_on(request)
}

pub fn Schedule.has_active_mirror(self) -> Bool { @mirrors.any(mirror => mirror.is_active()) }

// Finds work for each idle mirror, and returns all the orders that are waiting.
pub fn Schedule.plan(edit self, edit ledger: Ledger, now: Time) -> List<Order> {
  @set_time(now)

  // There may not be work for all of them, so the fastest go first.
  var idle = @mirrors.filter(mirror => mirror.is_ready(@now))
  idle.sort_by(mirror => -mirror.meter.pace())
  for mirror in idle { _ = @assign_range(mirror, ledger.file) }

  replace(edit @orders, [])
}

// Moves a mirror's job on, and returns the part of the received range that it was waiting for.
pub fn Schedule.advance(edit self, id: MirrorId, received: Range, now: Time) -> Range? {
  claim if succeeds and result is some(new) {
    received.start <= new.start < new.end <= received.end
  }

  remaining = @mirror(id).open_job().remaining
  if received.start > remaining.start { fail Refusal.skipped_bytes(remaining.start) }
  end = min(received.end, remaining.end)
  if end <= remaining.start { return none }

  @set_time(now)
  @mirror(id).deliver(end, @now)
  Range { start: remaining.start, end }
}

pub fn Schedule.stall(edit self, id: MirrorId, now: Time) {
  @set_time(now)
  @mirror(id).record_stall(@options, @now)
  @release_job(id)
}

pub fn Schedule.set_aside(edit self, id: MirrorId, reason: Standing) {
  @mirror(id).standing = reason
  @cancel_job(id)
}

pub fn Schedule.start_over(edit self, file: File) {
  for i in 0..@mirrors.size {
    @cancel_job(MirrorId(i))
    if @mirror(MirrorId(i)).standing is :other_version(_) { @mirror(MirrorId(i)).reinstate() }
  }

  @unassigned = ByteSet.of(file.whole())
}

pub fn Schedule.refetch(edit self, block: Range) { @unassigned.add(block) }

// Reports from several threads can arrive a little out of order, so time never moves back.
fn Schedule.set_time(edit self, now: Time) { @now = max(@now, now) }

// Gives a mirror as many of the first unassigned bytes as suit its pace, if there are any.
fn Schedule.assign_range(edit self, mirror: Mirror, file: File) -> Bool {
  run = @unassigned.runs.first() else return false
  range = file.first_part(run, @options.request_size(mirror.meter.pace()))
  @unassigned.remove(range)
  @start_job(mirror.id, range)
  true
}

fn Schedule.start_job(edit self, id: MirrorId, range: Range) {
  request = RequestId { mirror: id, number: @next_request }
  @next_request += 1
  @mirror(id).start(Job { request, remaining: range }, @now)
  @orders.push(:fetch(request, range))
}

// Takes a mirror's job away, so that others can be given what remains of it.
fn Schedule.release_job(edit self, id: MirrorId) {
  job = @mirror(id).job.take() else return
  @unassigned.add(job.remaining)
}

fn Schedule.cancel_job(edit self, id: MirrorId) {
  if @mirror(id).job is some(job) { @orders.push(:cancel(job.request)) }
  @release_job(id)
}
