// Decides which mirror fetches what. Each missing byte is either unassigned, or in one mirror's
// job.

import ./byte_set { ByteSet, Offset, Range }
import ./file { File }
import ./history { MirrorId }
import ./ledger { Ledger }
import ./mirror { Job, Mirror, RequestId }
import ./options { Options }

// Something for the installer to do.
pub type Order =
  // Request this range from the mirror `request.mirror`.
  | fetch(request: RequestId, range: Range)

// Why a call was refused. It has changed nothing.
pub type Refusal =
  // This Director has no such mirror.
  | unknown_mirror(MirrorId)
  // A request's bytes have to be reported in order, and this is the next one that it needs.
  | skipped_bytes(next: Offset)

Refusal is Shown {
  fn text(self) -> Text {
    match self {
      :unknown_mirror(id) => "there's no mirror {Int(id)}"
      :skipped_bytes(next) => "the range skips byte {next}, which the request needs next"
    }
  }
}

pub type Schedule {
  options: Options,
  mirrors: List<Mirror> = [],
  unassigned: ByteSet,
  // The orders that the installer hasn't been given yet.
  orders: List<Order> = [],
  next_request: Int = 0,
}

pub fn Schedule.new(file: File, options: Options) -> Schedule {
  Schedule { options, unassigned: ByteSet.of(file.whole()) }
}

pub fn Schedule.add_mirror(edit self) -> MirrorId {
  id = MirrorId(@mirrors.size)
  @mirrors.push(Mirror { id })
  id
}

pub fn Schedule.mirror(self, id: MirrorId) -> edit Mirror {
  @mirrors.get(Int(id)) else panic("an id is checked where it comes in")
}

pub fn Schedule.check_id(self, id: MirrorId) {
  if not 0 <= Int(id) < @mirrors.size { fail Refusal.unknown_mirror(id) }
}

pub fn Schedule.is_open(self, request: RequestId) -> Bool {
  @mirror(request.mirror).is_working_on(request)
}

// Finds work for each idle mirror, and returns all the orders that are waiting.
pub fn Schedule.plan(edit self, edit ledger: Ledger) -> List<Order> {
  for id in @mirrors.filter(mirror => mirror.job is none).map(mirror => mirror.id) {
    run = @unassigned.runs.first() else break
    range = ledger.file.first_part(run, @options.min_request)
    @unassigned.remove(range)
    @start_job(id, range)
  }

  replace(edit @orders, [])
}

// Moves a mirror's job on, and returns the part of the received range that it was waiting for.
pub fn Schedule.advance(edit self, id: MirrorId, received: Range) -> Range? {
  claim if succeeds and result is some(new) {
    received.start <= new.start < new.end <= received.end
  }

  edit mirror = @mirror(id)
  edit job = mirror.job else panic("only an open request advances")
  next = job.remaining.start
  if received.start > next { fail Refusal.skipped_bytes(next) }
  end = min(received.end, job.remaining.end)
  if end <= next { return none }

  job.remaining.start = end
  if job.remaining.is_empty() { mirror.job = none }
  Range { start: next, end }
}

pub fn Schedule.refetch(edit self, block: Range) { @unassigned.add(block) }

fn Schedule.start_job(edit self, id: MirrorId, range: Range) {
  request = RequestId { mirror: id, number: @next_request }
  @next_request += 1
  @mirror(id).job = Job { request, remaining: range }
  @orders.push(:fetch(request, range))
}
