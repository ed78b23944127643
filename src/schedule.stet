// Tracks which mirror fetches what. Each missing byte is in exactly one place: `unassigned`,
// `refetches`, or one mirror's job. accounting.stet states that for the prover. The other parts
// choose work, save and resume, and deal with stalls.

import ./byte_set { ByteSet, Range }
import ./file { File }
import ./history { Event, MirrorId, is_from }
import ./ledger { Ledger }
import ./meter { Time }
import ./mirror { Job, Mirror, RequestId, Standing }
import ./options { Options, least_worth_asking }
import ./order { Order, OrderQueue }
import ./record { Record, SavedMirror, max_count }
import ./refusal { Refusal }
import ./split { tail_to_move }
import ./whole_reply { delay_after_whole_reply, is_whole_reply }

part accounting, planning, saving, stalls

pub type Schedule {
  file: File,
  options: Options,
  mirrors: List<Mirror> = [],
  unassigned: ByteSet,
  // Whole blocks that are each waiting to be fetched from a single source.
  refetches: ByteSet = ByteSet(),
  orders: OrderQueue = OrderQueue(),
  next_request: Int = 0,
  now: Time = 0s,
}

pub fn Schedule.new(file: File, options: Options) -> Schedule {
  Schedule { file, options, unassigned: ByteSet.of(file.whole()) }
}

pub fn Schedule.add_mirror(edit self) -> MirrorId {
  id = MirrorId(@mirrors.size)
  @mirrors.push(Mirror { id })
  id
}

// Cancels a mirror's job, and gives its number to an untried mirror.
pub fn Schedule.replace_mirror(edit self, id: MirrorId, edit ledger: Ledger) {
  proved require @accounts_for(ledger)
  claim @stays_in_step(ledger, old self, old ledger)
  claim @has_only_replaced(old self, id)
  claim every byte: Int {
    ledger.missing.has(byte) == ((old ledger).missing.has(byte) or (old self).is_begun_by(byte, id))
  }

  @cancel_job(id, edit ledger)
  @mirror(id) = Mirror { id }
}

pub fn Schedule.mirror(self, id: MirrorId) -> edit Mirror {
  @mirrors.get(Int(id)) else panic("an id is checked where it comes in")
}

pub fn Schedule.check_id(self, id: MirrorId) {
  if not 0 <= Int(id) < @mirrors.size { fail Refusal.unknown_mirror(id) }
}

pub fn Schedule.is_open(self, request: RequestId) -> Bool {
  @mirror(request.mirror).is_working_on(request)
}

pub fn Schedule.has_active_mirror(self) -> Bool {
  claim result == any mirror in @mirrors { mirror.standing is :active }

  @mirrors.any(mirror => mirror.is_active())
}

// Moves a mirror's job on, and returns the part of the received range that it was waiting for.
pub fn Schedule.advance(edit self, id: MirrorId, received: Range, now: Time) -> Range? {
  claim if succeeds and result is some(new) {
    received.start <= new.start < new.end <= received.end
  }

  claim @keeps_standings(old self, but: none)
  claim if (old self).asks_only_active_mirrors() { @asks_only_active_mirrors() }

  // A block that has to come from a single mirror only gains the bytes that are returned.
  claim if succeeds and result is some(new) {
    every i in 0..@mirrors.size {
      every byte: Int {
        if @mirrors[i].has_begun_with(byte, @file) {
          (old @mirrors)[i].has_begun_with(byte, @file) or (i == Int(id) and new.has(byte))
        }
      }
    }
  }

  remaining = @mirror(id).current_job().remaining
  if received.start > remaining.start { fail Refusal.skipped_bytes(remaining.start) }
  end = min(received.end, remaining.end)
  if end <= remaining.start { return none }

  @set_time(now)
  if is_whole_reply(@mirror(id), end) {
    has_refetches_waiting = not @refetches.is_empty()
    delay = delay_after_whole_reply(@mirror(id), has_refetches_waiting, @file, @options, @now)
    @mirror(id).deliver_whole(delay, @now)
  } else {
    @mirror(id).deliver(end, @now)
  }

  Range { start: remaining.start, end }
}

pub fn Schedule.set_aside(edit self, id: MirrorId, reason: Standing, edit ledger: Ledger) {
  proved require @accounts_for(ledger)
  claim @stays_in_step(ledger, old self, old ledger)
  claim @keeps_standings(old self, but: id) and @reopens_nothing(old self)
  claim if (old self).asks_only_active_mirrors() { @asks_only_active_mirrors() }

  claim every index: Int {
    @is_blamed(index)
      == if index == Int(id) { reason is :blamed } else { (old self).is_blamed(index) }
  }

  claim every byte: Int {
    if (old ledger).missing.has(byte) { ledger.missing.has(byte) }
  }

  @mirror(id).standing = reason
  @cancel_job(id, edit ledger)
}

pub fn Schedule.start_over(edit self, file: File) {
  for i in 0..@mirrors.size {
    if @mirror(MirrorId(i)).job.take() is some(job) { @order_cancel(job) }
    if @mirror(MirrorId(i)).standing is :other_version(_) { @mirror(MirrorId(i)).reinstate() }
  }

  @file = file
  @unassigned = ByteSet.of(file.whole())
  @refetches = ByteSet()
}

pub fn Schedule.refetch(edit self, block: Range) {
  proved require @is_sound() and @file.is_block(block)
  proved require every byte in block.start..block.end { not @needs(byte) }
  claim @is_sound() and @file == old @file and @mixes_no_more_than(old self)
  claim every byte: Int { @needs(byte) == ((old self).needs(byte) or block.has(byte)) }
  claim identical(@mirrors, old @mirrors)

  @refetches.add(block)
}

pub fn Schedule.suspect(edit self, id: MirrorId) { @mirror(id).is_suspect = true }

// Reports from several threads can arrive a little out of order, so time never moves back.
fn Schedule.set_time(edit self, now: Time) { @now = max(@now, now) }

fn Schedule.order_fetch(edit self, id: MirrorId, range: Range) -> RequestId {
  request = RequestId { mirror: id, number: @next_request }
  @next_request += 1
  @orders.fetch(request, range)
  request
}

fn Schedule.order_cancel(edit self, job: Job) {
  if job.request is some(request) { @orders.cancel(request) }
}

// Takes a mirror's job away, so that others can be given what remains of it.
fn Schedule.release_job(edit self, id: MirrorId, edit ledger: Ledger) {
  proved require @accounts_for(ledger)
  claim @stays_in_step(ledger, old self, old ledger)

  job = @mirror(id).job.take() else return
  if job.is_single_source {
    ledger.begin_block_again(job.remaining.start)
    @refetches.add(job.unfinished_blocks(@file))
  } else {
    @unassigned.add(job.remaining)
  }
}

fn Schedule.cancel_job(edit self, id: MirrorId, edit ledger: Ledger) {
  proved require @accounts_for(ledger)
  claim @stays_in_step(ledger, old self, old ledger)

  if @mirror(id).job is some(job) { @order_cancel(job) }
  @release_job(id, edit ledger)
}
