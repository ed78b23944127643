// Decides what becomes of a job when its request stalls.

part of schedule

// Ends a mirror's request. It isn't made to give up a block that another mirror would have to begin
// again, or one that often drops its connection might never finish. It continues at once after a
// first stall, and after a later one the block is reserved for it.
pub fn Schedule.stall(edit self, id: MirrorId, edit ledger: Ledger, now: Time) {
  proved require @accounts_for(ledger)
  claim @stays_in_step(ledger, old self, old ledger)
  claim every byte: Int { ledger.missing.has(byte) == (old ledger).missing.has(byte) }
  claim if (old self).asks_only_active_mirrors() { @asks_only_active_mirrors() }

  @set_time(now)
  @mirror(id).record_stall(@options, @now)
  if not @mirror(id).current_job().has_progress_to_lose(@file) {
    @mirror(id).record_loss()
    @release_job(id, edit ledger)
  } else if @mirror(id).stalls == 1 and @mirror(id).is_active() {
    @continue_job(id)
  } else {
    @reserve_block(id)
  }
}

// Has each mirror that has rested continue with its reserved block. One that was set aside loses
// its block once another mirror is free to take it.
fn Schedule.settle_reserved_blocks(edit self, edit ledger: Ledger) {
  proved require @accounts_for(ledger)
  claim @stays_in_step(ledger, old self, old ledger)
  claim @reopens_nothing(old self)
  claim if (old self).asks_only_active_mirrors() { @asks_only_active_mirrors() }
  claim @now == old @now and @has_free_mirror(@now) == (old self).has_free_mirror(@now)
  claim @has_no_reserved_block_waiting(@now)
  claim @has_free_mirror(@now) or ledger.missing == old ledger.missing

  has_taker = @mirrors.any(mirror => mirror.is_free(@now))
  for i in 0..@mirrors.size {
    invariant has_taker or ledger.missing == old ledger.missing
    invariant every k, mirror in @mirrors {
      mirror.is_free(@now) == (old @mirrors)[k].is_free(@now)
        and if k < i {
          not mirror.is_due_to_continue(@now)
            and (mirror.is_active() or mirror.job is none or not has_taker)
        }
    }

    id = MirrorId(i)
    if @mirror(id).is_due_to_continue(@now) {
      @continue_job(id)
    } else if has_taker and not @mirror(id).is_active() {
      @release_job(id, edit ledger)
    }
  }
}

// Gives a job that has stalled a new request. The time since then counts against its mirror's pace.
fn Schedule.continue_job(edit self, id: MirrorId) {
  request = @order_fetch(id, @mirror(id).current_job().remaining)
  @mirror(id).current_job().request = request
  @mirror(id).meter.record_silence(@now)
  @mirror(id).meter.start_request(@now)
}

// Reserves the block that a mirror has begun, with no request. Others can have its later blocks.
fn Schedule.reserve_block(edit self, id: MirrorId) {
  proved require @is_sound() and 0 <= Int(id) < @mirrors.size
  proved require @mirrors[Int(id)].job is some(job) and job.is_single_source

  remaining = @mirror(id).current_job().remaining
  end = @file.block_at(remaining.start).end
  @refetches.add(Range { start: end, end: remaining.end })
  @mirror(id).current_job().remaining.end = end
  @mirror(id).current_job().request = none
}
