// What holds of a schedule between calls, and what it and the ledger agree on. This only exists in
// proofs.

part of schedule

// Each missing byte is in exactly one place, and no other byte is in any.
pub spec fn Schedule.accounts_for(self, ledger: Ledger) -> Bool {
  @file == ledger.file
    and @is_sound()
    and every byte: Int { ledger.missing.has(byte) == @needs(byte) }
}

// What each change that edits the ledger has to preserve. The two still agree on what's missing, no
// check has begun or ended, no block has gained a source, and nothing has been discarded apart from
// the unfinished blocks of single-source jobs.
pub spec fn Schedule.stays_in_step(
  self,
  ledger: Ledger,
  before: Schedule,
  ledger_before: Ledger,
) -> Bool {
  @accounts_for(ledger)
    and identical(ledger.pending, ledger_before.pending)
    and @mixes_no_more_than(before)
    and before.explains_discards(ledger_before, ledger)
}

pub spec fn Schedule.needs(self, byte: Int) -> Bool { @is_waiting(byte) or @is_requested(byte) }

pub spec fn Schedule.is_waiting(self, byte: Int) -> Bool {
  @unassigned.has(byte) or @refetches.has(byte)
}

pub spec fn Schedule.is_requested(self, byte: Int) -> Bool {
  any mirror in @mirrors { mirror.is_fetching(byte) }
}

pub spec fn Schedule.has_no_work_waiting(self) -> Bool {
  every byte: Int { not @is_waiting(byte) }
}

pub spec fn Schedule.latest_time(self) -> Time { @now }

pub spec fn Schedule.is_blamed(self, index: Int) -> Bool {
  0 <= index < @mirrors.size and @mirrors[index].standing is :blamed
}

// A mirror's standing, or none if there's no such mirror.
pub spec fn Schedule.standing_of(self, id: MirrorId) -> Standing? {
  if 0 <= Int(id) < @mirrors.size { @mirrors[Int(id)].standing } else { none }
}

// Whether each mirror stands as it did, apart from the one that's named.
pub spec fn Schedule.keeps_standings(self, before: Schedule, but: MirrorId?) -> Bool {
  before.mirrors.size <= @mirrors.size and every i in 0..before.mirrors.size {
    but == MirrorId(i) or @mirrors[i].standing == before.mirrors[i].standing
  }
}

pub spec fn Schedule.has_same_mirrors(self, before: Schedule) -> Bool {
  identical(@mirrors, before.mirrors)
}

// Whether a mirror is active, has no job and isn't resting.
pub spec fn Schedule.has_free_mirror(self, now: Time) -> Bool {
  any mirror in @mirrors {
    mirror.standing is :active and mirror.job is none and mirror.rests_until <= now
  }
}

// A block is only reserved while its mirror rests, or while that's set aside and no other is free.
pub spec fn Schedule.has_no_reserved_block_waiting(self, now: Time) -> Bool {
  every mirror in @mirrors {
    if mirror.job is some(job) and job.request is none {
      if mirror.standing is :active { now < mirror.rests_until } else { not @has_free_mirror(now) }
    }
  }
}

pub spec fn Schedule.asks_only_active_mirrors(self) -> Bool {
  every mirror in @mirrors { mirror.job?.request is none or mirror.standing is :active }
}

// The bytes that a request has still to deliver, or none if it's over.
pub spec fn Schedule.awaited(self, request: RequestId) -> Range? {
  job = try (try @mirrors.get(Int(request.mirror))).job
  if job.request == request { job.remaining } else { none }
}

// Whether a request's number has been used, and it isn't open.
pub spec fn Schedule.is_over(self, request: RequestId) -> Bool {
  request.number < @next_request and @awaited(request) is none
}

// Whether each job has the request that it had before, or else one with a new number.
pub spec fn Schedule.reopens_nothing(self, before: Schedule) -> Bool {
  before.next_request <= @next_request and every i, mirror in @mirrors {
    if mirror.job?.request is some(request) {
      before.next_request <= request.number < @next_request
        or (i < before.mirrors.size and before.mirrors[i].job?.request == request)
    }
  }
}

pub spec fn Schedule.has_numbered_its_jobs(self) -> Bool {
  every mirror in @mirrors {
    if mirror.job?.request is some(request) { request.number < @next_request }
  }
}

spec fn Schedule.is_sound(self) -> Bool {
  @is_well_formed() and @places_are_apart() and @refetches_whole_blocks()
}

spec fn Schedule.is_well_formed(self) -> Bool {
  (every byte: Int {
    if @is_waiting(byte) { 0 <= byte < @file.size }
  })
    and every i, mirror in @mirrors {
      Int(mirror.id) == i
        and if mirror.job is some(job) { job.remaining.start < job.remaining.end <= @file.size }
    }
}

// No byte is in two places.
spec fn Schedule.places_are_apart(self) -> Bool {
  (every byte: Int { not (@unassigned.has(byte) and @refetches.has(byte)) })
    and (every byte: Int { not (@is_waiting(byte) and @is_requested(byte)) })
    and every i in 0..@mirrors.size {
      every j in 0..@mirrors.size {
        every byte: Int {
          if @mirrors[i].is_fetching(byte) and @mirrors[j].is_fetching(byte) { i == j }
        }
      }
    }
}

// Refetches start and end with a block. A single-source job has the rest of the block that it's in,
// and no earlier byte of that block is needed.
spec fn Schedule.refetches_whole_blocks(self) -> Bool {
  @file.is_whole_blocks(@refetches) and every mirror in @mirrors {
    if mirror.job is some(job) and job.is_single_source {
      @file.is_boundary(job.remaining.end)
        and every byte in @file.block_start(job.remaining.start)..job.remaining.start {
          not @needs(byte)
        }
    }
  }
}

spec fn Schedule.is_free(self, id: MirrorId) -> Bool {
  0 <= Int(id) < @mirrors.size and @mirrors[Int(id)].is_free(@now)
}

// Whether no other mirror has been given a job or a request, and each mirror stands as it did.
spec fn Schedule.starts_no_other_job(self, before: Schedule, id: MirrorId) -> Bool {
  @mirrors.size == before.mirrors.size and every i in 0..@mirrors.size {
    @mirrors[i].standing == before.mirrors[i].standing
      and if i != Int(id) {
        (if before.mirrors[i].job is none { @mirrors[i].job is none })
          and if before.mirrors[i].job?.request is none { @mirrors[i].job?.request is none }
      }
  }
}

// Whether each reserved block was reserved before, and each mirror's rest ends when it did.
spec fn Schedule.reserves_no_more_blocks(self, before: Schedule) -> Bool {
  @mirrors.size == before.mirrors.size and every i, mirror in @mirrors {
    mirror.rests_until == before.mirrors[i].rests_until
      and if mirror.job is some(job) and job.request is none {
        before.mirrors[i].job is some(earlier) and earlier.request is none
      }
  }
}

// Whether all that changed is that a free mirror may have been given waiting bytes.
spec fn Schedule.has_only_assigned(self, before: Schedule, id: MirrorId) -> Bool {
  @is_sound()
    and @file == before.file
    and @mixes_no_more_than(before)
    and @starts_no_other_job(before, id)
    and @reserves_no_more_blocks(before)
    and @reopens_nothing(before)
    and every byte: Int { @needs(byte) == before.needs(byte) }
}

// Whether one mirror is as if just added, and each of the others is exactly as it was.
pub spec fn Schedule.has_only_replaced(self, before: Schedule, id: MirrorId) -> Bool {
  @mirrors.size == before.mirrors.size and every i, mirror in @mirrors {
    identical(mirror, if i == Int(id) { Mirror { id } } else { before.mirrors[i] })
  }
}

// A block that has failed is only given out in single-source jobs, and what such a job has passed
// of its current block was written by its own mirror.
pub spec fn Schedule.keeps_single_sources(self, history: [Event]) -> Bool {
  (every block: Range {
    if history.has(:failed(block)) {
      every byte in block.start..block.end { not @allows_any_source(byte) }
    }
  })
    and every i, mirror in @mirrors {
      every byte: Int {
        if mirror.has_begun_with(byte, @file) { is_from(history, byte, MirrorId(i)) }
      }
    }
}

spec fn Schedule.allows_any_source(self, byte: Int) -> Bool {
  @unassigned.has(byte) or any mirror in @mirrors {
    mirror.job is some(job) and not job.is_single_source and job.remaining.has(byte)
  }
}

// Whether a single-source job has delivered this byte of a block that isn't full yet.
spec fn Schedule.has_begun_with(self, byte: Int) -> Bool {
  any mirror in @mirrors { mirror.has_begun_with(byte, @file) }
}

// Whether it's this mirror's job that has.
pub spec fn Schedule.is_begun_by(self, byte: Int, id: MirrorId) -> Bool {
  @mirrors.get(Int(id)) is some(mirror) and mirror.has_begun_with(byte, @file)
}

pub spec fn Schedule.has_real_counts(self, ledger: Ledger) -> Bool {
  0 <= @next_request <= max_count and 0 <= ledger.next_check <= max_count
}

// A record keeps every byte that's held, apart from a single-source job's unfinished block. All
// that has to come from a single mirror still has to.
pub spec fn Schedule.is_saved_as(self, record: Record, ledger: Ledger) -> Bool {
  record.file == ledger.file
    and record.next_check == ledger.next_check
    and record.next_request == @next_request
    and @has_mirrors_of(record)
    and every byte in 0..@file.size {
      record.kept.has(byte) == not (ledger.missing.has(byte) or @has_begun_with(byte))
        and record.refetches.has(byte) == not (record.kept.has(byte) or @allows_any_source(byte))
    }
}

pub spec fn Schedule.is_resumed_from(self, record: Record) -> Bool {
  @refetches == record.refetches
    and @next_request == record.next_request
    and @has_mirrors_of(record)
    and every mirror in @mirrors { mirror.job is none and mirror.standing is :active | :blamed }
}

spec fn Schedule.has_mirrors_of(self, record: Record) -> Bool {
  @mirrors.size == record.mirrors.size and every i, saved in record.mirrors {
    saved.is_blamed == @is_blamed(i) and saved.is_suspect == @mirrors[i].is_suspect
  }
}

// Whether only the unfinished blocks of single-source jobs have gone missing again.
spec fn Schedule.explains_discards(self, before: Ledger, after: Ledger) -> Bool {
  every byte: Int {
    if after.missing.has(byte) { before.missing.has(byte) or @has_begun_with(byte) }
  }
}

// Whether a change keeps `keeps_single_sources` true for any history.
spec fn Schedule.mixes_no_more_than(self, before: Schedule) -> Bool {
  @mirrors.size == before.mirrors.size
    and (every byte: Int {
      if @allows_any_source(byte) { before.allows_any_source(byte) }
    })
    and every i in 0..@mirrors.size {
      every byte: Int {
        if @mirrors[i].has_begun_with(byte, @file) { before.mirrors[i].has_begun_with(byte, @file) }
      }
    }
}
