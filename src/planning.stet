// Chooses work for the mirrors that are free: bytes that are waiting, or else another's tail.

part of schedule

// Finds work for each free mirror, and returns all the orders that are waiting.
pub fn Schedule.plan(edit self, edit ledger: Ledger, now: Time) -> List<Order> {
  proved require @accounts_for(ledger)
  claim @stays_in_step(ledger, old self, old ledger)
  claim @has_no_work_waiting() or not @has_free_mirror(now)
  claim @has_no_reserved_block_waiting(now)
  claim (old self).has_free_mirror(max(now, old @now)) or ledger.missing == old ledger.missing
  claim @reopens_nothing(old self)
  claim if (old self).asks_only_active_mirrors() { @asks_only_active_mirrors() }

  @set_time(now)
  @settle_reserved_blocks(edit ledger)
  spec settled = self

  // There may not be work for all of them.
  var free = @mirrors.filter(mirror => mirror.is_free(@now))
  free.sort_by(mirror => mirror.place_in_line())

  // If the loop runs at all, no block is still reserved for a mirror that's set aside.
  prove free.is_empty() == not @has_free_mirror(@now)
  prove free.is_empty() or every mirror in @mirrors {
    mirror.job is none or mirror.job?.request is not none or mirror.standing is :active
  }

  for at, mirror in free {
    // A mirror is still free when its turn comes, so a new job never replaces an open one.
    invariant every k in at..free.size { @is_free(free[k].id) }
    invariant not free.is_empty() or identical(self, settled)
    invariant @reserves_no_more_blocks(settled) and @keeps_standings(settled, but: none)
    invariant @has_no_work_waiting() or every other in @mirrors {
      if other.is_free(now) {
        any k in at..free.size { free[k].id == other.id }
      }
    }

    if not @assign_work(mirror) { @assign_tail(mirror, edit ledger) }
  }

  @orders.take_all()
}

// Gives a mirror work that nobody has, and returns whether there was any.
fn Schedule.assign_work(edit self, mirror: Mirror) -> Bool {
  proved require @is_sound() and @is_free(mirror.id)
  claim @has_only_assigned(old self, mirror.id)
  claim result or identical(self, old self)
  claim result != (old self).has_no_work_waiting()
  claim if result { not @is_free(mirror.id) }
  claim every i in 0..@mirrors.size {
    i == Int(mirror.id) or identical(@mirrors[i], (old @mirrors)[i])
  }

  if mirror.is_suspect {
    @assign_refetch(mirror) or @assign_solo_block(mirror) or @assign_range(mirror)
  } else if @mirrors.any(other => other.is_suspect and other.is_active()) {
    // Refetches are left to the suspects for now, as only their copies can show who's at fault.
    @assign_range(mirror) or @assign_refetch(mirror)
  } else {
    @assign_refetch(mirror) or @assign_range(mirror)
  }
}

// Gives a mirror as many unassigned bytes as suit its pace.
fn Schedule.assign_range(edit self, mirror: Mirror) -> Bool {
  proved require @is_sound() and @is_free(mirror.id)
  claim @has_only_assigned(old self, mirror.id)
  claim result or identical(self, old self)

  size = @options.request_size(mirror.meter)
  least = least_worth_asking(mirror.meter)

  // It passes over gaps that aren't worth its delay. Stalls leave those, so a mirror that has just
  // lost a job takes any gap, or they would pile up.
  shortest = if mirror.losses > 0 { 1 } else { min(least, size) }
  run = @unassigned.run_for(shortest) else return false
  range = @file.first_part(run, size, least)
  @unassigned.remove(range)
  @start_job(mirror.id, range, is_single_source: false)
  true
}

// Gives a mirror as many refetches as suit its pace, and at least one.
fn Schedule.assign_refetch(edit self, mirror: Mirror) -> Bool {
  proved require @is_sound() and @is_free(mirror.id)
  claim @has_only_assigned(old self, mirror.id)
  claim result or identical(self, old self)

  run = @refetches.runs.first() else return false
  prove @refetches.has(run.start) and @refetches.has(run.end - 1)
  prove @file.is_boundary(run.start) and @file.is_boundary(run.end)
  range = @file.first_part(run, @options.refetch_size(mirror.meter, @file.block_size))
  @refetches.remove(range)
  @start_job(mirror.id, range, is_single_source: true)
  true
}

// Gives a suspect a solo block, which is a fresh one that it has to itself. Otherwise a liar whose
// requests are smaller than a block could spoil one block after another, and never be blamed.
fn Schedule.assign_solo_block(edit self, mirror: Mirror) -> Bool {
  proved require @is_sound() and @is_free(mirror.id)
  claim @has_only_assigned(old self, mirror.id)
  claim result or identical(self, old self)

  for run in @unassigned.runs {
    block = @file.first_block_in(run) else continue
    @unassigned.remove(block)
    @start_job(mirror.id, block, is_single_source: true)
    return true
  }

  false
}

// Has a mirror help with the job that would finish last, of those that it can speed up.
fn Schedule.assign_tail(edit self, taker: Mirror, edit ledger: Ledger) {
  proved require @accounts_for(ledger) and @is_free(taker.id)
  claim @stays_in_step(ledger, old self, old ledger)
  claim @starts_no_other_job(old self, taker.id)
  claim @reserves_no_more_blocks(old self)
  claim @reopens_nothing(old self)
  claim if (old self).has_no_work_waiting() { @has_no_work_waiting() }

  offers = @mirrors.filter_map(
    holder => (holder.id, try tail_to_move(holder, taker, @file, @options, @now))
  )
  (holder, tail) = offers.max_by(((id, _)) => @mirror(id).seconds_left(@now)) else return
  @move_tail(holder, taker.id, tail, edit ledger)
}

fn Schedule.move_tail(
  edit self,
  holder: MirrorId,
  taker: MirrorId,
  tail: Range,
  edit ledger: Ledger,
) {
  proved require @accounts_for(ledger) and @is_free(taker) and 0 <= Int(holder) < @mirrors.size
  proved require @mirrors[Int(holder)].job is some(held) and held.can_give_up(tail, @file)
  claim @stays_in_step(ledger, old self, old ledger)
  claim @starts_no_other_job(old self, taker)
  claim @reserves_no_more_blocks(old self)
  claim @reopens_nothing(old self)

  job = @mirror(holder).current_job()
  @mirror(holder).give_up(tail.start, @now)
  if job.request is some(request) and @is_open(request) {
    @orders.shorten(request, tail.start)
  } else {
    @order_cancel(job)
  }

  // The tail is now in no place, and doesn't reach into a block that another job has begun.
  prove @is_well_formed()
  prove every byte: Int {
    @needs(byte) == ((old self).needs(byte) and not tail.has(byte))
  }

  prove every mirror in @mirrors {
    if mirror.job is some(other) and other.is_single_source {
      other.remaining.start < tail.start or tail.end <= @file.block_start(other.remaining.start)
    }
  } by {
    prove if mirror.job is some(other) {
      @needs(other.remaining.start) and (old self).needs(tail.end - 1)
    }
  }

  if tail.start < job.remaining.start { ledger.begin_block_again(job.remaining.start) }
  prove every byte: Int { ledger.missing.has(byte) == (@needs(byte) or tail.has(byte)) }
  taken = @order_job(taker, tail, job.is_single_source)
  @mirror(taker).start_tail(taken, @now)
}

fn Schedule.start_job(edit self, id: MirrorId, range: Range, is_single_source: Bool) {
  job = @order_job(id, range, is_single_source)
  @mirror(id).start(job, @now)
}

// Orders a fetch, and returns the job for its mirror to start.
fn Schedule.order_job(edit self, id: MirrorId, range: Range, is_single_source: Bool) -> Job {
  request = @order_fetch(id, range)
  Job { request, remaining: range, is_single_source, started: @now }
}
