// Decides which mirror fetches what. Each missing byte is in exactly one place: `unassigned`,
// `refetches`, or one mirror's job. accounting.stet states that for the prover.

import ./byte_set { ByteSet, Range }
import ./file { File }
import ./history { Event, MirrorId, is_from }
import ./ledger { Ledger }
import ./meter { Time }
import ./mirror { Job, Mirror, RequestId, Standing }
import ./options { Options, least_worth_asking }
import ./order { Order, OrderQueue }
import ./record { Record, SavedMirror, max_count }
import ./refusal { Refusal }
import ./split { tail_to_move }

part accounting, saving, stalls

pub type Schedule {
  file: File,
  options: Options,
  mirrors: List<Mirror> = [],
  unassigned: ByteSet,
  // Whole blocks that are each waiting to be fetched from a single source.
  refetches: ByteSet = ByteSet(),
  orders: OrderQueue = OrderQueue(),
  next_request: Int = 0,
  now: Time = 0s,
}

pub fn Schedule.new(file: File, options: Options) -> Schedule {
  Schedule { file, options, unassigned: ByteSet.of(file.whole()) }
}

pub fn Schedule.add_mirror(edit self) -> MirrorId {
  id = MirrorId(@mirrors.size)
  @mirrors.push(Mirror { id })
  id
}

// Cancels a mirror's job, and gives its number to an untried mirror.
pub fn Schedule.replace_mirror(edit self, id: MirrorId, edit ledger: Ledger) {
  proved require @accounts_for(ledger)
  claim @stays_in_step(ledger, old self, old ledger)
  claim @has_only_replaced(old self, id)
  claim every byte: Int {
    ledger.missing.has(byte) == ((old ledger).missing.has(byte) or (old self).is_begun_by(byte, id))
  }

  @cancel_job(id, edit ledger)
  @mirror(id) = Mirror { id }
}

pub fn Schedule.mirror(self, id: MirrorId) -> edit Mirror {
  @mirrors.get(Int(id)) else panic("an id is checked where it comes in")
}

pub fn Schedule.check_id(self, id: MirrorId) {
  if not 0 <= Int(id) < @mirrors.size { fail Refusal.unknown_mirror(id) }
}

pub fn Schedule.is_open(self, request: RequestId) -> Bool {
  @mirror(request.mirror).is_working_on(request)
}

pub fn Schedule.has_active_mirror(self) -> Bool {
  claim result == any mirror in @mirrors { mirror.standing is :active }

  @mirrors.any(mirror => mirror.is_active())
}

// Finds work for each free mirror, and returns all the orders that are waiting.
pub fn Schedule.plan(edit self, edit ledger: Ledger, now: Time) -> List<Order> {
  proved require @accounts_for(ledger)
  claim @stays_in_step(ledger, old self, old ledger)
  claim @has_no_work_waiting() or not @has_free_mirror(now)
  claim @has_no_reserved_block_waiting(now)
  claim (old self).has_free_mirror(max(now, old @now)) or ledger.missing == old ledger.missing
  claim @reopens_nothing(old self)
  claim if (old self).asks_only_active_mirrors() { @asks_only_active_mirrors() }

  @set_time(now)
  @settle_reserved_blocks(edit ledger)
  spec settled = self

  // There may not be work for all of them.
  var free = @mirrors.filter(mirror => mirror.is_free(@now))
  free.sort_by(mirror => mirror.place_in_line())
  for at, mirror in free {
    // A mirror is still free when its turn comes, so a new job never replaces an open one.
    invariant every k in at..free.size { @is_free(free[k].id) }
    invariant @reserves_no_more_blocks(settled) and @keeps_standings(settled, but: none)
    invariant @has_no_work_waiting() or every other in @mirrors {
      if other.is_free(now) {
        any k in at..free.size { free[k].id == other.id }
      }
    }

    if not @assign_work(mirror) { @assign_tail(mirror, edit ledger) }
  }

  @orders.take_all()
}

// Moves a mirror's job on, and returns the part of the received range that it was waiting for.
pub fn Schedule.advance(edit self, id: MirrorId, received: Range, now: Time) -> Range? {
  claim if succeeds and result is some(new) {
    received.start <= new.start < new.end <= received.end
  }

  claim @keeps_standings(old self, but: none)
  claim if (old self).asks_only_active_mirrors() { @asks_only_active_mirrors() }

  // A block that has to come from a single mirror only gains the bytes that are returned.
  claim if succeeds and result is some(new) {
    every i in 0..@mirrors.size {
      every byte: Int {
        if @mirrors[i].has_begun_with(byte, @file) {
          (old @mirrors)[i].has_begun_with(byte, @file) or (i == Int(id) and new.has(byte))
        }
      }
    }
  }

  remaining = @mirror(id).current_job().remaining
  if received.start > remaining.start { fail Refusal.skipped_bytes(remaining.start) }
  end = min(received.end, remaining.end)
  if end <= remaining.start { return none }

  @set_time(now)
  @mirror(id).deliver(end, @smallest_request(@mirror(id)), @now)
  Range { start: remaining.start, end }
}

pub fn Schedule.set_aside(edit self, id: MirrorId, reason: Standing, edit ledger: Ledger) {
  proved require @accounts_for(ledger)
  claim @stays_in_step(ledger, old self, old ledger)
  claim @keeps_standings(old self, but: id) and @reopens_nothing(old self)
  claim if (old self).asks_only_active_mirrors() { @asks_only_active_mirrors() }

  claim every index: Int {
    @is_blamed(index)
      == if index == Int(id) { reason is :blamed } else { (old self).is_blamed(index) }
  }

  claim every byte: Int {
    if (old ledger).missing.has(byte) { ledger.missing.has(byte) }
  }

  @mirror(id).standing = reason
  @cancel_job(id, edit ledger)
}

pub fn Schedule.start_over(edit self, file: File) {
  for i in 0..@mirrors.size {
    if @mirror(MirrorId(i)).job.take() is some(job) { @order_cancel(job) }
    if @mirror(MirrorId(i)).standing is :other_version(_) { @mirror(MirrorId(i)).reinstate() }
  }

  @file = file
  @unassigned = ByteSet.of(file.whole())
  @refetches = ByteSet()
}

pub fn Schedule.refetch(edit self, block: Range) {
  proved require @is_sound() and @file.is_block(block)
  proved require every byte in block.start..block.end { not @needs(byte) }
  claim @is_sound() and @file == old @file and @mixes_no_more_than(old self)
  claim every byte: Int { @needs(byte) == ((old self).needs(byte) or block.has(byte)) }
  claim identical(@mirrors, old @mirrors)

  @refetches.add(block)
}

pub fn Schedule.suspect(edit self, id: MirrorId) { @mirror(id).is_suspect = true }

// Reports from several threads can arrive a little out of order, so time never moves back.
fn Schedule.set_time(edit self, now: Time) { @now = max(@now, now) }

// The size that a mirror's requests would be stuck at, if its delay were taken for slowness. A lone
// refetch doesn't count once the delay is known, or it would make a slow mirror look distant.
fn Schedule.smallest_request(self, mirror: Mirror) -> Int {
  is_lone = @refetches.is_empty() and mirror.meter.delay > 0s
  if is_lone or not mirror.current_job().is_single_source { return @options.min_request }
  max(@options.min_request, @file.block_size)
}

// Gives a mirror work that nobody has, and returns whether there was any.
fn Schedule.assign_work(edit self, mirror: Mirror) -> Bool {
  proved require @is_sound() and @is_free(mirror.id)
  claim @has_only_assigned(old self, mirror.id)
  claim result or identical(self, old self)
  claim result != (old self).has_no_work_waiting()
  claim if result { not @is_free(mirror.id) }
  claim every i in 0..@mirrors.size {
    i == Int(mirror.id) or identical(@mirrors[i], (old @mirrors)[i])
  }

  if mirror.is_suspect {
    @assign_refetch(mirror) or @assign_solo_block(mirror) or @assign_range(mirror)
  } else if @mirrors.any(other => other.is_suspect and other.is_active()) {
    // Refetches are left to the suspects for now, as only their copies can show who's at fault.
    @assign_range(mirror) or @assign_refetch(mirror)
  } else {
    @assign_refetch(mirror) or @assign_range(mirror)
  }
}

// Gives a mirror as many unassigned bytes as suit its pace.
fn Schedule.assign_range(edit self, mirror: Mirror) -> Bool {
  proved require @is_sound() and @is_free(mirror.id)
  claim @has_only_assigned(old self, mirror.id)
  claim result or identical(self, old self)

  size = @options.request_size(mirror.meter)
  least = least_worth_asking(mirror.meter)

  // It passes over gaps that aren't worth its delay. Stalls leave those, so a mirror that has just
  // lost a job takes any gap, or they would pile up.
  shortest = if mirror.losses > 0 { 1 } else { min(least, size) }
  run = @unassigned.run_for(shortest) else return false
  range = @file.first_part(run, size, least)
  @unassigned.remove(range)
  @start_job(mirror.id, range, is_single_source: false)
  true
}

// Gives a mirror as many refetches as suit its pace, and at least one.
fn Schedule.assign_refetch(edit self, mirror: Mirror) -> Bool {
  proved require @is_sound() and @is_free(mirror.id)
  claim @has_only_assigned(old self, mirror.id)
  claim result or identical(self, old self)

  run = @refetches.runs.first() else return false
  prove @refetches.has(run.start) and @refetches.has(run.end - 1)
  prove @file.is_boundary(run.start) and @file.is_boundary(run.end)
  range = @file.first_part(run, @options.refetch_size(mirror.meter, @file.block_size))
  @refetches.remove(range)
  @start_job(mirror.id, range, is_single_source: true)
  true
}

// Gives a suspect a solo block, which is a fresh one that it has to itself. Otherwise a liar whose
// requests are smaller than a block could spoil one block after another, and never be blamed.
fn Schedule.assign_solo_block(edit self, mirror: Mirror) -> Bool {
  proved require @is_sound() and @is_free(mirror.id)
  claim @has_only_assigned(old self, mirror.id)
  claim result or identical(self, old self)

  for run in @unassigned.runs {
    block = @file.first_block_in(run) else continue
    @unassigned.remove(block)
    @start_job(mirror.id, block, is_single_source: true)
    return true
  }

  false
}

// Has a mirror help with the job that would finish last, of those that it can speed up.
fn Schedule.assign_tail(edit self, taker: Mirror, edit ledger: Ledger) {
  proved require @accounts_for(ledger) and @is_free(taker.id)
  claim @stays_in_step(ledger, old self, old ledger)
  claim @starts_no_other_job(old self, taker.id)
  claim @reserves_no_more_blocks(old self)
  claim @reopens_nothing(old self)
  claim if (old self).has_no_work_waiting() { @has_no_work_waiting() }

  offers = @mirrors.filter_map(
    holder => (holder.id, try tail_to_move(holder, taker, @file, @options, @now))
  )
  (holder, tail) = offers.max_by(((id, _)) => @mirror(id).seconds_left(@now)) else return
  @move_tail(holder, taker.id, tail, edit ledger)
}

fn Schedule.move_tail(
  edit self,
  holder: MirrorId,
  taker: MirrorId,
  tail: Range,
  edit ledger: Ledger,
) {
  proved require @accounts_for(ledger) and @is_free(taker) and 0 <= Int(holder) < @mirrors.size
  proved require @mirrors[Int(holder)].job is some(held) and held.can_give_up(tail, @file)
  claim @stays_in_step(ledger, old self, old ledger)
  claim @starts_no_other_job(old self, taker)
  claim @reserves_no_more_blocks(old self)
  claim @reopens_nothing(old self)

  job = @mirror(holder).current_job()
  @mirror(holder).give_up(tail.start, @now)
  if job.request is some(request) and @is_open(request) {
    @orders.shorten(request, tail.start)
  } else {
    @order_cancel(job)
  }

  // The tail is now in no place, and doesn't reach into a block that another job has begun.
  prove @is_well_formed()
  prove every byte: Int {
    @needs(byte) == ((old self).needs(byte) and not tail.has(byte))
  }

  prove every mirror in @mirrors {
    if mirror.job is some(other) and other.is_single_source {
      other.remaining.start < tail.start or tail.end <= @file.block_start(other.remaining.start)
    }
  } by {
    prove if mirror.job is some(other) {
      @needs(other.remaining.start) and (old self).needs(tail.end - 1)
    }
  }

  if tail.start < job.remaining.start { ledger.begin_block_again(job.remaining.start) }
  prove every byte: Int { ledger.missing.has(byte) == (@needs(byte) or tail.has(byte)) }
  taken = @order_job(taker, tail, job.is_single_source)
  @mirror(taker).start_tail(taken, @now)
}

fn Schedule.start_job(edit self, id: MirrorId, range: Range, is_single_source: Bool) {
  job = @order_job(id, range, is_single_source)
  @mirror(id).start(job, @now)
}

// Orders a fetch, and returns the job for its mirror to start.
fn Schedule.order_job(edit self, id: MirrorId, range: Range, is_single_source: Bool) -> Job {
  request = @order_fetch(id, range)
  Job { request, remaining: range, is_single_source, started: @now }
}

fn Schedule.order_fetch(edit self, id: MirrorId, range: Range) -> RequestId {
  request = RequestId { mirror: id, number: @next_request }
  @next_request += 1
  @orders.fetch(request, range)
  request
}

fn Schedule.order_cancel(edit self, job: Job) {
  if job.request is some(request) { @orders.cancel(request) }
}

// Takes a mirror's job away, so that others can be given what remains of it.
fn Schedule.release_job(edit self, id: MirrorId, edit ledger: Ledger) {
  proved require @accounts_for(ledger)
  claim @stays_in_step(ledger, old self, old ledger)

  job = @mirror(id).job.take() else return
  if job.is_single_source {
    ledger.begin_block_again(job.remaining.start)
    @refetches.add(job.unfinished_blocks(@file))
  } else {
    @unassigned.add(job.remaining)
  }
}

fn Schedule.cancel_job(edit self, id: MirrorId, edit ledger: Ledger) {
  proved require @accounts_for(ledger)
  claim @stays_in_step(ledger, old self, old ledger)

  if @mirror(id).job is some(job) { @order_cancel(job) }
  @release_job(id, edit ledger)
}
