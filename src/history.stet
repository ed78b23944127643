// What the installer has been told to write, and how its checks have ended. The claims are
// about this history, which only exists in proofs.

import ./byte_set { Range }

// Names a mirror. They're numbered from 0, in the order that they were added, and one that replaces
// another takes its number.
pub type MirrorId = distinct Int

// A resumed download's history begins with a write of each kept range, which has no mirror.
// Once a write's mirror is replaced, its number names another, which had no part in that write.
pub data Source { mirror: MirrorId?, version: Text, is_replaced: Bool = false }

// Checks are numbered in the order that they're asked for, so one whose id is below a write's
// `next_check` was asked for before that write, and says nothing about its bytes.
pub data Write { range: Range, source: Source, next_check: Int }

pub type Event =
  | wrote(Write)
  | passed(block: Range, check_id: Int)
  | failed(block: Range)
  | replaced(MirrorId)

// The history of a download that has just been resumed.
pub spec fn kept_writes(ranges: [Range], version: Text, next_check: Int) -> [Event] {
  claim every byte: Int {
    if last_write(result, byte) is some(write) {
      write.source.mirror is none
        and write.source.version == version
        and write.next_check == next_check
    }
  }

  claim every byte: Int {
    (last_write(result, byte) is not none) == any range in ranges { range.has(byte) }
  }

  claim every byte: Int { not has_passed(result, byte) }
  claim every event in result { event is :wrote(_) }

  range = ranges.last() else return []
  write = Write { range, source: Source { mirror: none, version }, next_check }
  kept_writes(ranges[..ranges.size - 1], version, next_check) + [:wrote(write)]
}

// The write that put a byte on disk. Its source says whether that mirror has been replaced since.
pub spec fn last_write(history: [Event], byte: Int) -> Write? {
  last = try history.last()
  if last is :wrote(write) and write.range.has(byte) { return write }
  earlier = try last_write(history[..history.size - 1], byte)
  if last is :replaced(mirror) and earlier.source.mirror == mirror {
    Write { ..earlier, source: Source { ..earlier.source, is_replaced: true } }
  } else {
    earlier
  }
}

pub spec fn is_older_than_check(history: [Event], byte: Int, check_id: Int) -> Bool {
  last_write(history, byte) is some(write) and write.next_check <= check_id
}

// Whether the byte has passed a check that was asked for after it was last written.
pub spec fn has_passed(history: [Event], byte: Int) -> Bool {
  last = history.last() else return false
  earlier = history[..history.size - 1]
  if last is :wrote(write) and write.range.has(byte) { return false }
  if last is :passed(block, id) and block.has(byte) {
    return is_older_than_check(earlier, byte, id)
  }

  has_passed(earlier, byte)
}

// The number of bytes before `limit` that have passed.
pub spec fn count_passed(history: [Event], limit: Int) -> Int {
  range_list(0, limit).count(byte => has_passed(history, byte))
}

// Whether a byte is from the mirror that has this number now.
pub spec fn is_from(history: [Event], byte: Int, mirror: MirrorId) -> Bool {
  last_write(history, byte) is some(write)
    and write.source.mirror == mirror
    and not write.source.is_replaced
}

pub spec fn is_from_before_resume(history: [Event], byte: Int) -> Bool {
  last_write(history, byte) is some(write) and write.source.mirror is none
}

pub spec fn has_byte_from_before_resume(history: [Event], block: Range) -> Bool {
  any byte in block.start..block.end { is_from_before_resume(history, byte) }
}

pub spec fn has_byte_from(history: [Event], block: Range, mirror: MirrorId) -> Bool {
  any byte in block.start..block.end { is_from(history, byte, mirror) }
}

pub spec fn is_all_from(history: [Event], block: Range, mirror: MirrorId) -> Bool {
  every byte in block.start..block.end { is_from(history, byte, mirror) }
}

pub spec fn is_all_from_replaced_mirror(history: [Event], block: Range) -> Bool {
  every byte in block.start..block.end {
    last_write(history, byte) is some(write) and write.source.is_replaced
  }
}

// Whether every byte has the same mirror as the first, be it a present one or a replaced one.
pub spec fn has_single_source(history: [Event], block: Range) -> Bool {
  last_write(history, block.start) is some(first)
    and first.source.mirror is not none
    and every byte in block.start..block.end {
      last_write(history, byte) is some(write)
        and write.source.mirror == first.source.mirror
        and write.source.is_replaced == first.source.is_replaced
    }
}

pub spec fn is_of_version(history: [Event], byte: Int, version: Str) -> Bool {
  last_write(history, byte) is some(write) and write.source.version == version
}
