// What the installer has been told to write, and which of its checks have passed. The claims are
// about this history, which only exists in proofs.

import ./byte_set { Range }

// Names a mirror. They're numbered from 0, in the order that they were added.
pub type MirrorId = distinct Int

pub data Source { mirror: MirrorId, version: Text }

pub type Event = wrote(Range, Source) | passed(Range)

// Where the byte that's now on disk came from.
pub spec fn source_of(history: [Event], byte: Int) -> Source? {
  last = try history.last()
  if last is :wrote(range, source) and range.has(byte) { return source }
  source_of(history[..history.size - 1], byte)
}

// Whether the byte has passed a check since it was last written.
pub spec fn has_passed(history: [Event], byte: Int) -> Bool {
  last = history.last() else return false
  if last is :wrote(range, _) and range.has(byte) { return false }
  if last is :passed(range) and range.has(byte) { return true }
  has_passed(history[..history.size - 1], byte)
}

pub spec fn is_from(history: [Event], byte: Int, mirror: MirrorId) -> Bool {
  source_of(history, byte) is some(source) and source.mirror == mirror
}

pub spec fn is_of_version(history: [Event], byte: Int, version: Str) -> Bool {
  source_of(history, byte) is some(source) and source.version == version
}
