// What's saved of a download, and the bytes that the installer stores for it.

import bytes { Bytes }
import crc
import ./byte_set { ByteSet }
import ./file { File }

const checksum_size = 4

// No real download counts this far, and a forged count near 2^63 would overflow in a later call.
pub const max_count = 1 << 62

pub data SavedMirror { is_blamed: Bool, is_suspect: Bool }

pub data Record {
  file: File,
  // The bytes that should be on disk, verified or not.
  kept: ByteSet,
  // Whole blocks that each have to come from a single mirror.
  refetches: ByteSet,
  mirrors: List<SavedMirror>,
  // The numbering goes on, so that an old request or check can't pass for a new one.
  next_request: Int,
  next_check: Int,
}

Record is Bytes

// Why a download can't be resumed from a record.
pub type BadRecord =
  // These aren't the bytes that a download was saved as.
  | damaged
  // The record is sound, but has another size, block size or label.
  | other_file

BadRecord is Shown {
  fn text(self) -> Text {
    match self {
      :damaged => "the record is damaged"
      :other_file => "the record is for another file"
    }
  }
}

pub fn Record.encode(self) -> List<u8> {
  claim if @is_sound() and @has_real_counts() { Record.decode(result) == self }

  var saved = bytes.encode(self)
  saved.put_le32(crc.crc32(0, saved))
  saved
}

// The checksum catches any one changed byte. A body that's cut short or added to never decodes.
pub fn Record.decode(saved: [u8]) -> Record? {
  claim if result is some(record) { record.is_sound() }

  body = try saved.slice(0, saved.size - checksum_size)
  if saved.le32(body.size) != crc.crc32(0, body) { return none }
  record = try bytes.try_decode<Record>(body)
  if record.fits_its_file() and record.has_real_counts() { record } else { none }
}

pub spec fn Record.is_sound(self) -> Bool {
  @file.is_whole_blocks(@refetches)
    and (every byte: Int { not (@kept.has(byte) and @refetches.has(byte)) })
    and every byte: Int {
      if @kept.has(byte) or @refetches.has(byte) { byte < @file.size }
    }
}

fn Record.fits_its_file(self) -> Bool {
  claim result == @is_sound()

  prove every run in @kept.runs { @kept.has(run.end - 1) }
  prove every run in @refetches.runs {
    @refetches.has(run.start)
      and @refetches.has(run.end - 1)
      and not @refetches.has(run.start - 1)
      and not @refetches.has(run.end)
  }

  @kept.runs.all(run => run.end <= @file.size)
    and @refetches.runs.all(run => @file.has_as_blocks(run) and not @kept.overlaps(run))
}

fn Record.has_real_counts(self) -> Bool {
  0 <= @next_request <= max_count and 0 <= @next_check <= max_count
}
