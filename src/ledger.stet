// Records which bytes are on the installer's disk, who supplied them, and which are verified.
// Completion and blame are decided here alone.

import ./byte_set { ByteSet, Offset, Range }
import ./file { File, blocks_are_apart }
import ./history {
  Event, MirrorId, Source, Write, count_passed, has_byte_from, has_byte_from_before_resume,
  has_passed, has_single_source, is_all_from, is_all_from_replaced_mirror, is_from,
  is_from_before_resume, is_of_version, is_older_than_check, kept_writes, last_write,
}

// Asks the installer to check a block, all of whose bytes should now be on its disk.
pub data Check {
  // Tells this check from earlier ones of the same block.
  id: Int,
  // The block's bytes. Its index is `block.start / block_size`.
  block: Range,
}

// What the result of a check means.
pub type Verdict =
  // The block is good.
  | verified
  // The block is bad, and this mirror supplied all of it.
  | blamed(MirrorId)
  // The block is bad, and each of these mirrors supplied only a part of it, so none is blamed.
  // Mirrors that have been replaced are left out, so the list may be empty.
  | suspected(List<MirrorId>)
  // The check was already answered, or its bytes have been discarded. Nothing has changed.
  | outdated
  // The block is bad, and it held a byte from before the resume, so the disk may be at fault.
  | lost

pub type Ledger {
  pub readonly file: File,
  pub readonly missing: ByteSet,
  pub readonly unverified: ByteSet,
  // The bytes from before the resume, apart from those whose block has failed.
  pub readonly kept: ByteSet = ByteSet(),
  // Each block from here on that's wholly kept has yet to be given its recheck.
  next_recheck: Offset = 0,
  // Who supplied the bytes that aren't missing, kept or verified, unless it has been replaced.
  supplied: Map<MirrorId, ByteSet> = Map(),
  // The id of each full block's check, until it's answered.
  pub readonly pending: Map<Range, Int> = Map(),
  pub readonly next_check: Int = 0,
  pub readonly history: ProofOnly<List<Event>> = proof_only([]),
}
  // Every byte that's held is of the wanted version.
  claim every byte in 0..@file.size {
    @missing.has(byte) or is_of_version(@history, byte, @file.version)
  }
  // A byte counts as verified just when it has passed a check since it was written. It's then held.
  claim every byte in 0..@file.size {
    @unverified.has(byte) != has_passed(@history, byte)
      and (@unverified.has(byte) or not @missing.has(byte))
  }
  // A block is verified as a whole. Until then, it's being checked, or waits for bytes or a
  // recheck.
  claim every block: Range {
    if @file.is_block(block) {
      (@unverified.has_none(block) and not @pending.has(block))
        or (@unverified.has_all(block)
          and (@pending.has(block) or not @missing.has_none(block) or @needs_recheck(block)))
    }
  }
  claim every block: Range {
    if @needs_recheck(block) { @unverified.has_all(block) and not @pending.has(block) }
  }
  claim @file.is_boundary(@next_recheck)
  claim every byte: Int {
    @kept.has(byte)
      == (0 <= byte < @file.size
        and not @missing.has(byte)
        and is_from_before_resume(@history, byte))
  }
  // A block that has failed holds nothing from before the resume.
  claim every block: Range {
    if @history.has(:failed(block)) { @kept.has_none(block) }
  }
  // A mirror is only credited with bytes that it was the last to write.
  claim every mirror, bytes in @supplied {
    every byte: Int {
      if bytes.has(byte) { not @missing.has(byte) and is_from(@history, byte, mirror) }
    }
  }
  // It's credited with all of those, until they're verified or it's replaced.
  claim every byte in 0..@file.size {
    if @unverified.has(byte)
        and not @missing.has(byte)
        and last_write(@history, byte) is some(write)
        and not write.source.is_replaced
        and write.source.mirror is some(mirror) {
      @supplied.get(mirror) is some(bytes) and bytes.has(byte)
    }
  }
  // A pending check is of a full block, which hasn't been written to since it was asked for.
  claim every block, id in @pending {
    @file.is_block(block) and every byte in block.start..block.end {
      not @missing.has(byte) and is_older_than_check(@history, byte, id)
    }
  }
  // A block that has failed is only ever checked again when one mirror has written all of it.
  claim every block, _ in @pending {
    if @history.has(:failed(block)) { has_single_source(@history, block) }
  }
  claim every byte in 0..@file.size {
    @missing.has(byte) or is_older_than_check(@history, byte, @next_check)
  }
  claim every byte: Int {
    if @missing.has(byte) or @unverified.has(byte) { 0 <= byte < @file.size }
  }

pub fn Ledger.new(file: File) -> Ledger {
  claim result.file == file and result.history.is_empty()

  Ledger { file, missing: ByteSet.of(file.whole()), unverified: ByteSet.of(file.whole()) }
}

// Resumes from the bytes that an earlier run held. None of them counts as verified.
pub fn Ledger.resume(file: File, kept: ByteSet, next_check: Int) -> Ledger {
  proved require every byte: Int {
    if kept.has(byte) { byte < file.size }
  }

  claim result.file == file and result.kept == kept and result.next_check == next_check
  claim result.pending.is_empty() and every event in result.history { event is :wrote(_) }
  claim every byte in 0..file.size {
    result.missing.has(byte) != kept.has(byte) and not has_passed(result.history, byte)
  }

  claim every block: Range {
    result.needs_recheck(block) == (file.is_block(block) and kept.has_all(block))
  }

  Ledger {
    file,
    missing: ByteSet.of(file.whole()).without(kept),
    unverified: ByteSet.of(file.whole()),
    kept,
    next_check,
    history: proof_only(kept_writes(kept.runs, file.version, next_check)),
  }
}

// Forgets every byte. Ids aren't reused, so that a late answer can't pass for a new block's.
pub fn Ledger.start_over(edit self, file: File) {
  claim @file == file and @history.is_empty() and @pending.is_empty()

  self = Ledger { ..Ledger(file), next_check: @next_check }
}

pub fn Ledger.is_complete(self) -> Bool {
  claim result == every byte in 0..@file.size { has_passed(@history, byte) }
  claim if result {
    every byte in 0..@file.size { is_of_version(@history, byte, @file.version) }
  }

  @unverified.is_empty()
}

pub fn Ledger.verified_bytes(self) -> Int {
  claim result == count_passed(@history, @file.size)

  prove every run in @unverified.runs { @unverified.has(run.end - 1) }
  @file.size - @unverified.size()
}

// Records a write, and returns a check for each block that it fills.
pub fn Ledger.store(edit self, range: Range, mirror: MirrorId, version: Str) -> List<Check> {
  proved require version == @file.version
  proved require every byte in range.start..range.end { @missing.has(byte) }

  // A block that has failed is never given a second source.
  proved require every block: Range {
    if @file.is_block(block)
        and @history.has(:failed(block))
        and block.start < range.end
        and range.start < block.end {
      every byte in block.start..block.end { @missing.has(byte) or is_from(@history, byte, mirror) }
    }
  }

  spec source = Source { mirror, version }
  claim @history == old @history + [:wrote(Write { range, source, next_check: old @next_check })]
  claim @file == old @file and @next_check >= old @next_check
  claim every check in result {
    check.id < @next_check and @pending.get(check.block) == check.id
  }

  claim every block, id in @pending {
    (old @pending).get(block) == id or result.has(Check { id, block })
  }

  claim every check in result {
    if @history.has(:failed(check.block)) { is_all_from(@history, check.block, mirror) }
  }

  claim every block, id in old @pending { @pending.get(block) == id }
  claim every byte: Int {
    @missing.has(byte) == ((old @missing).has(byte) and not range.has(byte))
  }

  @missing.remove(range)
  @supplied.get_or_insert(mirror, ByteSet()).add(range)
  @history = proof_only(@history + [:wrote(Write { range, source, next_check: @next_check })])

  var checks = List<Check>(), at = range.start
  while at < range.end {
    invariant range.start <= at and (at == range.start or @file.is_boundary(at))
    invariant every check in checks {
      check.id < @next_check
        and @pending.get(check.block) == check.id
        and range.start < check.block.end <= at
        and check.block.start < range.end
    }

    invariant every block, _ in @pending { @unverified.has_all(block) }
    invariant every block: Range {
      if @file.is_block(block)
          and block.start < at
          and range.start < min(at, block.end)
          and @missing.has_none(block) {
        @pending.has(block)
      }
    }

    block = @file.block_at(at)
    if not @missing.overlaps(block) {
      @pending[block] = @next_check
      checks.push(Check { id: @next_check, block })
      @next_check += 1
    }

    at = block.end
  }

  checks
}

pub spec fn Ledger.needs_recheck(self, block: Range) -> Bool {
  @file.is_block(block) and @next_recheck <= block.start and @kept.has_all(block)
}

// Begins the checks of the lowest blocks that need a recheck.
pub fn Ledger.begin_rechecks(edit self, limit: Int) -> List<Check> {
  claim every block, id in old @pending { @pending.get(block) == id }
  claim every block, id in @pending {
    (old @pending).get(block) == id or result.has(Check { id, block })
  }

  claim every check in result {
    (old self).needs_recheck(check.block) and @pending.get(check.block) == check.id
  }

  claim every block: Range {
    @needs_recheck(block) == ((old self).needs_recheck(block) and not @pending.has(block))
  }

  claim result.size <= max(limit, 0)
  claim every i in 1..result.size { result[i - 1].block.end <= result[i].block.start }
  claim every block: Range {
    if @needs_recheck(block) {
      result.size >= limit and every check in result { check.block.end <= block.start }
    }
  }

  var checks = List<Check>()
  while checks.size < limit {
    invariant old @next_recheck <= @next_recheck and checks.size <= max(limit, 0)
    invariant every check in checks {
      (old self).needs_recheck(check.block)
        and @pending.get(check.block) == check.id
        and check.block.end <= @next_recheck
    }

    invariant every i in 1..checks.size { checks[i - 1].block.end <= checks[i].block.start }
    invariant every block: Range {
      if (old self).needs_recheck(block) and block.start < @next_recheck { @pending.has(block) }
    }

    byte = @kept.first_from(@next_recheck) else break
    block = @file.block_at(byte)
    if @kept.covers(block) {
      @pending[block] = @next_check
      checks.push(Check { id: @next_check, block })
      @next_check += 1
    }

    @next_recheck = block.end
  }

  checks
}

// Records the result of a check. The bytes of a bad block become missing again.
pub fn Ledger.settle(edit self, check: Check, passed: Bool) -> Verdict {
  claim @file == old @file
  claim (result is :outdated) == ((old @pending).get(check.block) != check.id)
  claim (result is :verified) == (passed and result is not :outdated)
  claim @history
    == if result is :verified {
      old @history + [:passed(check.block, check.id)]
    } else if result is :outdated {
      old @history
    } else {
      old @history + [:failed(check.block)]
    }

  claim if result is :blamed(mirror) {
    @file.is_block(check.block) and every byte in check.block.start..check.block.end {
      is_from(@history, byte, mirror) and is_older_than_check(@history, byte, check.id)
    }
  }

  claim every mirror: MirrorId {
    if not passed and result is not :outdated and is_all_from(old @history, check.block, mirror) {
      result == :blamed(mirror)
    }
  }

  claim if result is :suspected(mirrors) {
    every mirror in mirrors { has_byte_from(old @history, check.block, mirror) }
  }

  claim every byte: Int {
    @missing.has(byte)
      == ((old @missing).has(byte)
        or (not passed and result is not :outdated and check.block.has(byte)))
  }

  claim every block: Range {
    @pending.get(block)
      == if block == check.block and result is not :outdated {
        none
      } else {
        (old @pending).get(block)
      }
  }

  claim if (old @history).has(:failed(check.block)) and result is :suspected(_) | :lost {
    result is :suspected(_) and is_all_from_replaced_mirror(old @history, check.block)
  }

  claim (result is :lost)
    == (not passed
      and result is not :outdated
      and has_byte_from_before_resume(old @history, check.block))

  if @pending.get(check.block) != check.id { return :outdated }
  if not passed {
    verdict = @trace(check.block)
    @discard(check.block)
    @history = proof_only(@history + [:failed(check.block)])
    prove every byte: Int { last_write(@history, byte) == last_write(old @history, byte) }
    return verdict
  }

  _ = @pending.swap_remove(check.block)
  @unverified.remove(check.block)
  for _, edit bytes in @supplied { bytes.remove(check.block) }
  @history = proof_only(@history + [:passed(check.block, check.id)])
  prove every byte: Int { last_write(@history, byte) == last_write(old @history, byte) }
  :verified
}

// Leaves a replaced mirror's bytes, but doesn't hold them against the next one with its number.
pub fn Ledger.forget_mirror(edit self, mirror: MirrorId) {
  claim @history == old @history + [:replaced(mirror)]

  _ = @supplied.swap_remove(mirror)
  @history = proof_only(@history + [:replaced(mirror)])
}

// Forgets whatever has been written to the block that a missing byte is in.
pub fn Ledger.begin_block_again(edit self, byte: Offset) {
  proved require @missing.has(byte)
  claim @history == old @history and @file == old @file and identical(@pending, old @pending)
  spec start = (old @file).block_start(byte)
  spec end = min(start + old @file.block_size, old @file.size)
  claim every other: Int {
    @missing.has(other) == ((old @missing).has(other) or start <= other < end)
  }

  @discard(@file.block_at(byte))
}

fn Ledger.discard(edit self, block: Range) {
  proved require @file.is_block(block) and @unverified.has_all(block)
  claim every other: Range {
    @pending.get(other) == if other == block { none } else { (old @pending).get(other) }
  }

  claim @history == old @history and @file == old @file
  claim every byte: Int {
    @missing.has(byte) == ((old @missing).has(byte) or block.has(byte))
  }

  _ = @pending.swap_remove(block)
  prove every other, _ in @pending { other.end <= block.start or block.end <= other.start } by {
    blocks_are_apart(@file, block, other)
  }

  for _, edit bytes in @supplied { bytes.remove(block) }
  @kept.remove(block)
  @missing.add(block)
}

// Says who is behind a bad block.
fn Ledger.trace(self, block: Range) -> Verdict {
  proved require @pending.has(block)
  claim result is :lost | :blamed(_) | :suspected(_)
  claim (result is :lost) == has_byte_from_before_resume(@history, block)
  claim every mirror: MirrorId {
    (result == :blamed(mirror)) == is_all_from(@history, block, mirror)
  }

  claim if result is :suspected(mirrors) {
    every mirror in mirrors { has_byte_from(@history, block, mirror) }
  }

  prove @file.is_block(block) and block.has(block.start) and @unverified.has_all(block)
  if @kept.overlaps(block) { return :lost }

  var suspects = List<MirrorId>()
  for mirror, bytes in @supplied {
    invariant every suspect in suspects { has_byte_from(@history, block, suspect) }

    if bytes.covers(block) { return :blamed(mirror) }
    if bytes.overlaps(block) { suspects.push(mirror) }
  }

  :suspected(suspects.sorted())
}
