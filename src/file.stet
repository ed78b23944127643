// The file to download, and how it divides into blocks.

import ./byte_set { ByteSet, Offset, Range }

pub type Positive = Int where it >= 1

// One version of the file to download.
pub data File {
  // The number of bytes.
  size: Offset,
  // The number of bytes that each check covers. The last block may be shorter.
  block_size: Positive,
  // The label that a mirror has to give for its bytes to be used. It's compared exactly.
  version: Text,
}

pub fn File.whole(self) -> Range { Range { start: 0, end: @size } }

pub fn File.block_start(self, byte: Offset) -> Offset {
  claim @is_boundary(result) and result <= byte < result + @block_size

  byte - byte % @block_size
}

// Returns the block that a byte is in.
pub fn File.block_at(self, byte: Offset) -> Range {
  claim result.has(byte) and @is_block(result)
  claim result.start == @block_start(byte) and @is_boundary(result.end)

  if byte >= @size { panic("only the file's own bytes are scheduled") }
  start = @block_start(byte)
  Range { start, end: start + min(@block_size, @size - start) }
}

// Returns at most `limit` bytes from the start of a run. It stops at the end of a block if that
// leaves `least` bytes or more, so that fewer blocks have several sources.
pub fn File.first_part(self, run: Range, limit: Positive, least: Positive = 1) -> Range {
  require not run.is_empty()
  claim result.start == run.start and result.end <= run.end and 1 <= result.size() <= limit
  claim if @is_boundary(run.start)
      and @is_boundary(run.end)
      and run.start < @size
      and limit >= @block_size
      and least == 1 {
    @is_boundary(result.end)
  }

  if run.size() <= limit { return run }
  end = run.start + limit
  boundary = @block_start(end)
  Range { start: run.start, end: if boundary - run.start >= least { boundary } else { end } }
}

// Returns the first block that lies wholly within a run.
pub fn File.first_block_in(self, run: Range) -> Range? {
  var block = @block_at(run.start)
  if block.start < run.start and block.end < run.end { block = @block_at(block.end) }
  if run.start <= block.start and block.end <= run.end { block } else { none }
}

// Whether a run is made of whole blocks of this file.
pub fn File.has_as_blocks(self, run: Range) -> Bool {
  run.end <= @size
    and run.start % @block_size == 0
    and (run.end % @block_size == 0 or run.end == @size)
}

pub spec fn File.is_block(self, range: Range) -> Bool {
  range.start < @size
    and range.start % @block_size == 0
    and range.end == min(range.start + @block_size, @size)
}

pub spec fn File.is_boundary(self, at: Int) -> Bool { at % @block_size == 0 or at == @size }

pub spec fn File.is_whole_blocks(self, set: ByteSet) -> Bool {
  every at in 1..@size { @is_boundary(at) or set.has(at - 1) == set.has(at) }
}

pub proof fn blocks_are_apart(file: File, a: Range, b: Range) {
  claim if file.is_block(a) and file.is_block(b) { a == b or a.end <= b.start or b.end <= a.start }
}
