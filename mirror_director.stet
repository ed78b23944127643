// Directs the download of one large file from several mirrors. The installer does the networking,
// the writing and the checking, and reports what happens. The Director says what to do next.

// A panic would cost the installer its Director, and with it the record of what is verified.
must only panic explicitly

import ./src/byte_set { Range }
import ./src/file { File }
import ./src/history {
  MirrorId, Source, Write, count_passed, has_byte_from, has_byte_from_before_resume, has_passed,
  is_all_from, is_all_from_replaced_mirror, is_from, is_from_before_resume, is_of_version,
  is_older_than_check,
}
import ./src/ledger { Check, Ledger, Verdict }
import ./src/meter { Time }
import ./src/mirror { RequestId, Standing }
import ./src/options { Options }
import ./src/order { Order }
import ./src/record { BadRecord, Record }
import ./src/refusal { Refusal }
import ./src/schedule { Schedule }

// What to do about some bytes that have arrived.
pub data Receipt {
  // The only part of them that may be written. Write it before any later receipt's.
  write: Range? = none,
  // The blocks to check once that's written.
  checks: List<Check> = [],
  // Whether to go on reading from this request.
  wants_more: Bool = false,
}

// How a download stands.
pub type Status =
  // There are bytes to fetch, or checks to answer.
  | downloading
  // Every byte of the file is verified.
  | complete
  // Bytes are missing, and no mirror is active. Add, replace or reinstate one to go on.
  | stuck

// The state of one download.
pub type Director { ledger: Ledger, schedule: Schedule }
  // Each missing byte is in exactly one place: it's waiting, or one mirror is fetching it.
  claim @schedule.accounts_for(@ledger)
  // A block that has failed is fetched again from a single mirror.
  claim @schedule.keeps_single_sources(@ledger.history)
  // A mirror that's set aside has no open request, so nothing that it sends is written.
  claim @schedule.asks_only_active_mirrors()
  // A request that's over stays so, whoever has its mirror's number later.
  claim @schedule.has_numbered_its_jobs()
  claim every method {
    every request: RequestId {
      if (old self).schedule.is_over(request) { @schedule.is_over(request) }
    }
  }
  // Only the result of a check can mark a mirror as blamed.
  claim every method except [checked] {
    every index: Int {
      if @schedule.is_blamed(index) { (old self).schedule.is_blamed(index) }
    }
  }
  // Only the installer can lift the blame.
  claim every method except [reinstate, replace_mirror] {
    every index: Int {
      if (old self).schedule.is_blamed(index) { @schedule.is_blamed(index) }
    }
  }
  // No other call sets a mirror aside, or puts one back to work.
  claim every method except [start_over, received, stalled, checked, reinstate, replace_mirror] {
    @schedule.keeps_standings((old self).schedule, but: none)
  }
  // The checks that have been handed out stay below `next_check`, even after starting over.
  claim every method { @ledger.next_check >= (old self).ledger.next_check }
  // No other call starts or ends a check.
  claim every method except [start_over, received, rechecks, checked] {
    @ledger.pending == (old self).ledger.pending
  }
  // No other call gives up a kept byte, and none is waiting or requested until it's given up.
  claim every method except [start_over, checked] {
    every byte: Int {
      if (old self).ledger.kept.has(byte) { @ledger.kept.has(byte) }
    }
  }
  claim every byte: Int { not (@ledger.kept.has(byte) and @schedule.needs(byte)) }
  // No other call changes the wanted version, or adds to the history.
  claim every method except [start_over] { @ledger.file == (old self).ledger.file }
  claim every method except [start_over, received, checked, replace_mirror] {
    @ledger.history == (old self).ledger.history
  }

// Starts a download, with no mirrors yet.
export fn Director.new(file: File, options: Options) -> Director {
  claim result.ledger.file == file and result.ledger.history.is_empty()
  claim every index: Int { not result.schedule.is_blamed(index) }

  Director { ledger: Ledger(file), schedule: Schedule(file, options) }
}

// Resumes a download from a record that `save` made. Stop the earlier run first.
// Its mirrors keep their numbers, so don't add them again. Nothing counts as verified until it
// passes again, so ask for `rechecks`.
export fn Director.resume(record: [u8], file: File, options: Options) -> Director fails BadRecord {
  claim never panics
  claim if Record.decode(record) is some(decoded) {
    if decoded.file == file {
      succeeds and result.ledger.kept == decoded.kept and result.schedule.is_resumed_from(decoded)
    } else {
      fails :other_file
    }
  } else {
    fails :damaged
  }

  // No byte has passed a check, and each is either missing or from before the resume.
  claim if succeeds {
    result.ledger.file == file and result.ledger.pending.is_empty() and every byte in 0..file.size {
      not has_passed(result.ledger.history, byte)
        and result.ledger.missing.has(byte) != is_from_before_resume(result.ledger.history, byte)
    }
  }

  saved = Record.decode(record) else fail :damaged
  if saved.file != file { fail :other_file }
  ledger = Ledger.resume(file, saved.kept, saved.next_check)
  schedule = Schedule.resume(saved, ledger, options)
  Director { ledger, schedule }
}

// Returns a record of the download for you to store, at any time. The file needn't be synced first.
export fn Director.save(self) -> List<u8> {
  // The record reads back, with all that a resume needs.
  claim if @schedule.has_real_counts(@ledger) {
    Record.decode(result) is some(record) and @schedule.is_saved_as(record, @ledger)
  }

  @schedule.record(@ledger).encode()
}

// Returns up to `limit` checks of the blocks that were full when the download was resumed. Each is
// given once, lowest block first. Answer them with `checked`.
export fn Director.rechecks(edit self, limit: Int) -> List<Check> {
  // It begins just the checks that it returns, and ends none.
  claim every block, id in old @ledger.pending { @ledger.pending.get(block) == id }
  claim every block, id in @ledger.pending {
    (old @ledger.pending).get(block) == id or result.has(Check { id, block })
  }

  claim every check in result {
    (old @ledger).needs_recheck(check.block) and @ledger.pending.get(check.block) == check.id
  }

  // A block needs its recheck until it's given it, and never again.
  claim every block: Range {
    @ledger.needs_recheck(block)
      == ((old @ledger).needs_recheck(block) and not @ledger.pending.has(block))
  }

  // They come lowest first, and as many as were asked for, unless none is left.
  claim result.size <= max(limit, 0)
  claim every i in 1..result.size { result[i - 1].block.end <= result[i].block.start }
  claim every block: Range {
    if @ledger.needs_recheck(block) {
      result.size >= limit and every check in result { check.block.end <= block.start }
    }
  }

  @ledger.begin_rechecks(limit)
}

// Adds a mirror, at any time. It's given one request at a time.
export fn Director.add_mirror(edit self) -> MirrorId { @schedule.add_mirror() }

// Puts a new mirror in another's place, at any time. It takes that number, and begins like one that
// has just been added. The old one's request is canceled. Its bytes stay, but the new one is
// never blamed or suspected for them.
export fn Director.replace_mirror(edit self, mirror: MirrorId) fails Refusal {
  claim if (old @schedule).standing_of(mirror) is none {
    fails :unknown_mirror(_) and identical(self, old self)
  } else {
    succeeds
      and @schedule.has_only_replaced(old @schedule, mirror)
      and @ledger.history == old @ledger.history + [:replaced(mirror)]
  }

  // The old mirror's request is over, so reports on it change nothing from now on.
  claim every request: RequestId {
    if request.mirror == mirror and (old @schedule).awaited(request) is not none {
      @schedule.is_over(request)
    }
  }

  // No earlier byte counts as the new mirror's, so it can't be blamed or suspected for one.
  claim if succeeds {
    every byte: Int { not is_from(@ledger.history, byte, mirror) }
  }

  // Verified bytes stay so. Only the old mirror's unfinished single-source block is discarded.
  claim every byte: Int {
    has_passed(@ledger.history, byte) == has_passed(old @ledger.history, byte)
      and @ledger.missing.has(byte)
        == ((old @ledger).missing.has(byte) or (old @schedule).is_begun_by(byte, mirror))
  }

  @schedule.check_id(mirror)
  @schedule.replace_mirror(mirror, edit @ledger)
  @ledger.forget_mirror(mirror)
}

// Returns what to do now, in order. Call it after each report, and a few times a second in between.
export fn Director.plan(edit self, now: Time) -> List<Order> {
  // No byte is left waiting while a mirror is free to fetch it.
  claim @schedule.has_no_work_waiting() or not @schedule.has_free_mirror(now)
  claim @schedule.has_no_reserved_block_waiting(now)

  // No byte is discarded unless there's a mirror to fetch it again.
  claim (old @schedule).has_free_mirror(max(now, (old @schedule).latest_time()))
    or @ledger.missing == old @ledger.missing

  @schedule.plan(edit @ledger, now)
}

// Reports that a range has arrived, and the version label that came with it. Don't write it until
// the receipt says so. A request that's over is ignored, as are bytes that it already delivered.
// To report a label before any bytes have come, pass the range 0..0.
export fn Director.received(
  edit self,
  request: RequestId,
  version: Str,
  range: Range,
  now: Time,
) -> Receipt fails Refusal {
  // The history records exactly the writes that the installer is told to make.
  spec source = Source { mirror: request.mirror, version }
  spec next_check = old @ledger.next_check
  claim if succeeds and result.write is some(write) {
    @ledger.history == old @ledger.history + [:wrote(Write { range: write, source, next_check })]
  } else {
    @ledger.history == old @ledger.history
  }

  // Those are bytes that arrived, that are of the wanted version, and that were missing.
  claim if succeeds and result.write is some(write) {
    range.start <= write.start
      and write.end <= range.end
      and version == @ledger.file.version
      and every byte in write.start..write.end { (old @ledger).missing.has(byte) }
  }

  claim if succeeds {
    every check in result.checks { check.id < @ledger.next_check }
  }

  // The installer is told of each check that the Director begins to wait for, and only of checks
  // whose answers will count.
  claim every block, id in old @ledger.pending { @ledger.pending.get(block) == id }
  claim every block, id in @ledger.pending {
    (old @ledger.pending).get(block) == id or (succeeds and result.checks.has(Check { id, block }))
  }

  claim if succeeds {
    every check in result.checks { @ledger.pending.get(check.block) == check.id }
  }

  // A block that has failed is only checked again when this very mirror has written all of it.
  claim if succeeds {
    every check in result.checks {
      if @ledger.history.has(:failed(check.block)) {
        is_all_from(@ledger.history, check.block, request.mirror)
      }
    }
  }

  // A request that's over writes nothing, and no write touches a byte that's verified or being
  // checked.
  claim if succeeds and result.write is some(write) {
    (old @schedule).awaited(request) is not none and every byte in write.start..write.end {
      not has_passed(old @ledger.history, byte)
        and every block, _ in old @ledger.pending { not block.has(byte) }
    }
  }

  // It changes nothing else either, whatever its label.
  claim if (old @schedule).awaited(request) is none { identical(self, old self) }

  // An open request's next bytes are always accepted, as far as its end.
  claim if (old @schedule).awaited(request) is some(awaited)
      and version == @ledger.file.version
      and range.has(awaited.start) {
    succeeds and result.write == Range { start: awaited.start, end: min(range.end, awaited.end) }
  }

  // Only another label sets a mirror aside, and only the one that gave it.
  claim @schedule.keeps_standings(old @schedule, but: request.mirror)
  claim if version == @ledger.file.version { @schedule.keeps_standings(old @schedule, but: none) }

  @schedule.check_id(request.mirror)
  if not @schedule.is_open(request) { return Receipt {} }
  if version != @ledger.file.version {
    @schedule.set_aside(request.mirror, :other_version(version), edit @ledger)
    return Receipt {}
  }

  write = @schedule.advance(request.mirror, range, now) else return Receipt { wants_more: true }
  checks = @ledger.store(write, request.mirror, version)
  Receipt { write, checks, wants_more: @schedule.is_open(request) }
}

// Reports that a request has timed out, failed or ended early, and that you've closed it. A request
// that was already over is ignored.
export fn Director.stalled(edit self, request: RequestId, now: Time) fails Refusal {
  claim @schedule.keeps_standings(old @schedule, but: request.mirror)
  claim if (old @schedule).awaited(request) is none { identical(self, old self) }

  // No stall costs a byte that has arrived.
  claim every byte: Int { @ledger.missing.has(byte) == (old @ledger).missing.has(byte) }

  @schedule.check_id(request.mirror)
  if @schedule.is_open(request) { @schedule.stall(request.mirror, edit @ledger, now) }
}

// Reports whether a block passed its check. Checks may be answered late, and in any order.
// A bad block is fetched again from a single mirror, and a mirror that's blamed is set aside.
export fn Director.checked(edit self, check: Check, passed: Bool) -> Verdict {
  // The history records just the answers that the installer gave to pending checks.
  claim if result is :verified {
    @ledger.history == old @ledger.history + [:passed(check.block, check.id)]
  } else if result is :outdated {
    @ledger.history == old @ledger.history
  } else {
    @ledger.history == old @ledger.history + [:failed(check.block)]
  }

  claim (result is :outdated) == ((old @ledger).pending.get(check.block) != check.id)
  claim (result is :verified) == (passed and result is not :outdated)

  // An answer ends its own check, and no other.
  claim every block: Range {
    @ledger.pending.get(block)
      == if block == check.block and result is not :outdated {
        none
      } else {
        (old @ledger.pending).get(block)
      }
  }

  // A mirror is only blamed for a block if it supplied every byte that's in it.
  claim if result is :blamed(mirror) {
    @ledger.file.is_block(check.block) and every byte in check.block.start..check.block.end {
      is_from(@ledger.history, byte, mirror)
        and is_older_than_check(@ledger.history, byte, check.id)
    }
  }

  claim every index: Int {
    if @schedule.is_blamed(index) {
      (old @schedule).is_blamed(index) or result == :blamed(MirrorId(index))
    }
  }

  // A mirror that did supply all of a bad block is always blamed, and set aside.
  claim every mirror: MirrorId {
    if not passed
        and result is not :outdated
        and is_all_from(old @ledger.history, check.block, mirror) {
      result == :blamed(mirror) and @schedule.is_blamed(Int(mirror))
    }
  }

  // A mirror is only named as a suspect if it supplied some of the block itself.
  claim if result is :suspected(mirrors) {
    every mirror in mirrors { has_byte_from(old @ledger.history, check.block, mirror) }
  }

  // No other mirror is set aside, not even a suspect.
  claim if result is :blamed(mirror) {
    @schedule.keeps_standings(old @schedule, but: mirror)
  } else {
    @schedule.keeps_standings(old @schedule, but: none)
  }

  // All of a bad block has to be fetched again.
  claim if not passed and result is not :outdated { @ledger.missing.has_all(check.block) }

  // A block that fails a second time always shows who's at fault, unless that one has been
  // replaced.
  claim if (old @ledger).history.has(:failed(check.block)) and result is :suspected(_) | :lost {
    result is :suspected(_) and is_all_from_replaced_mirror(old @ledger.history, check.block)
  }

  // A bad block is lost just when it holds a byte from before the resume.
  claim (result is :lost)
    == (not passed
      and result is not :outdated
      and has_byte_from_before_resume(old @ledger.history, check.block))

  // No mirror is blamed or suspected for such a block, or treated any differently.
  claim if has_byte_from_before_resume(old @ledger.history, check.block) {
    result is :verified | :outdated | :lost and @schedule.has_same_mirrors(old @schedule)
  }

  // A kept byte is only given up if its own block is lost.
  claim every byte: Int {
    @ledger.kept.has(byte)
      == ((old @ledger).kept.has(byte) and not (result is :lost and check.block.has(byte)))
  }

  verdict = @ledger.settle(check, passed)
  match verdict {
    :verified | :outdated => {}
    :lost => @schedule.refetch(check.block)
    :blamed(mirror) => {
      @schedule.refetch(check.block)
      prove @schedule.keeps_single_sources(@ledger.history)
      @schedule.set_aside(mirror, :blamed, edit @ledger)
    }
    :suspected(mirrors) => {
      @schedule.refetch(check.block)
      prove @schedule.keeps_single_sources(@ledger.history)
      for mirror in mirrors {
        // Marking a suspect leaves its request alone.
        invariant @schedule.reopens_nothing(old @schedule)

        @schedule.suspect(mirror)
      }
    }
  }

  verdict
}

// Discards every byte, verified or not, and downloads this version instead. Open requests are
// canceled, checks become outdated, and mirrors that had another version are reinstated.
// If this version is shorter, you have to cut the file on disk to its size.
export fn Director.start_over(edit self, file: File) {
  claim @ledger.file == file and @ledger.history.is_empty() and @ledger.pending.is_empty()
  claim every mirror: MirrorId {
    if (old @schedule).standing_of(mirror) is some(:active) {
      @schedule.standing_of(mirror) is some(:active)
    }
  }

  @ledger.start_over(file)
  @schedule.start_over(file)
}

// Says whether the download is complete.
export fn Director.status(self) -> Status {
  // Every byte of a complete file is of one version, and has passed a check since it was written.
  claim if result is :complete {
    every byte in 0..@ledger.file.size {
      has_passed(@ledger.history, byte)
        and is_of_version(@ledger.history, byte, @ledger.file.version)
    }
  }

  // It's announced as soon as they all have.
  claim if every byte in 0..@ledger.file.size { has_passed(@ledger.history, byte) } {
    result is :complete
  }

  // It's stuck just when a byte is missing and no mirror is active.
  claim (result is :stuck)
    == ((any byte: Int { @ledger.missing.has(byte) }) and not @schedule.has_active_mirror())

  if @ledger.is_complete() { return :complete }
  if @ledger.missing.is_empty() or @schedule.has_active_mirror() { :downloading } else { :stuck }
}

// Says whether a mirror is given work, or else why not.
export fn Director.standing(self, mirror: MirrorId) -> Standing fails Refusal {
  claim @schedule.standing_of(mirror) == if succeeds { some(result) } else { none }

  @schedule.check_id(mirror)
  @schedule.mirror(mirror).standing
}

// Puts a mirror back to work, whatever it was set aside for.
export fn Director.reinstate(edit self, mirror: MirrorId) fails Refusal {
  claim @schedule.standing_of(mirror) == if succeeds { some(Standing.active) } else { none }
  claim @schedule.keeps_standings(old @schedule, but: mirror)

  @schedule.check_id(mirror)
  @schedule.mirror(mirror).reinstate()
}

// The number of bytes that have passed their checks.
export fn Director.verified_bytes(self) -> Int {
  claim result == count_passed(@ledger.history, @ledger.file.size)

  @ledger.verified_bytes()
}
