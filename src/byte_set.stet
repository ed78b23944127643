// Ranges of a file's bytes, and sets of bytes that are stored as ranges.

// A position in the file, or a number of bytes.
pub type Offset = Int where it >= 0

// The bytes from `start` up to but not including `end`.
pub data Range { start: Offset, end: Offset } where start <= end

pub fn Range.size(self) -> Offset { @end - @start }

pub fn Range.is_empty(self) -> Bool { @start == @end }

pub spec fn Range.has(self, byte: Int) -> Bool { @start <= byte < @end }

// A set's memory depends on how many gaps it has, and not on how many bytes.
pub type ByteSet { pub readonly runs: List<Range> = [] }
  // The runs are in order, none is empty, and no two touch.
  claim every run in @runs { run.start < run.end }
  claim every i in 0..@runs.size {
    every j in i + 1..@runs.size { @runs[i].end < @runs[j].start }
  }

// A set is saved as its runs. Testing the claims above on those would take quadratic time.
pub ByteSet is StandIn {
  fn stand_in(self) -> List<Range> { copy @runs }

  fn from_stand_in(take runs: List<Range>) -> ByteSet? {
    for i, run in runs {
      if run.is_empty() or (i > 0 and run.start <= runs[i - 1].end) { return none }
    }

    ByteSet { runs }
  }
}

pub spec fn ByteSet.has(self, byte: Int) -> Bool {
  any run in @runs { run.has(byte) }
}

pub spec fn ByteSet.has_all(self, range: Range) -> Bool {
  every byte in range.start..range.end { @has(byte) }
}

pub spec fn ByteSet.has_none(self, range: Range) -> Bool {
  every byte in range.start..range.end { not @has(byte) }
}

pub fn ByteSet.new() -> ByteSet {
  claim every byte: Int { not result.has(byte) }

  ByteSet {}
}

pub fn ByteSet.of(range: Range) -> ByteSet {
  claim every byte: Int { result.has(byte) == range.has(byte) }

  var set = ByteSet()
  set.add(range)
  set
}

pub fn ByteSet.is_empty(self) -> Bool {
  claim result == every byte: Int { not @has(byte) }

  prove if @runs.size > 0 { @has(@runs[0].start) }
  @runs.is_empty()
}

// The number of its bytes that come before `limit`.
pub spec fn ByteSet.count_before(self, limit: Int) -> Int {
  range_list(0, limit).count(byte => @has(byte))
}

// Counting on through bytes that are all in the set, or all outside it.
proof fn count_through(set: ByteSet, start: Int, end: Int, is_in: Bool) {
  require 0 <= start <= end, every byte in start..end { set.has(byte) == is_in }
  decreases end - start
  claim set.count_before(end) == set.count_before(start) + if is_in { end - start } else { 0 }

  if start < end { count_through(set, start, end - 1, is_in) }
}

pub fn ByteSet.size(self) -> Offset {
  claim every limit: Offset {
    if every run in @runs { run.end <= limit } { result == @count_before(limit) }
  } by {
    if every run in @runs { run.end <= limit } {
      count_through(self, @runs.last()?.end else 0, limit, false)
    }
  }

  var total = 0
  for i, run in @runs {
    invariant total == @count_before(if i == 0 { 0 } else { @runs[i - 1].end })

    proof count_through(self, if i == 0 { 0 } else { @runs[i - 1].end }, run.start, false)
    proof count_through(self, run.start, run.end, true)
    total += run.size()
  }

  total
}

// Whether the set has every byte of the range.
pub fn ByteSet.covers(self, range: Range) -> Bool {
  claim result == every byte: Int {
    if range.has(byte) { @has(byte) }
  }

  if range.is_empty() { return true }
  prove range.has(range.start)
  run = @runs.get(@count_ending_by(range.start)) else return false
  prove not @has(run.end)
  run.start <= range.start and range.end <= run.end
}

// Whether the set has any byte of the range.
pub fn ByteSet.overlaps(self, range: Range) -> Bool {
  claim result == any byte: Int { range.has(byte) and @has(byte) }

  if range.is_empty() { return false }
  run = @runs.get(@count_ending_by(range.start)) else return false
  prove @has(max(run.start, range.start))
  run.start < range.end
}

// Returns the first run that has at least this many bytes, or else the longest.
pub fn ByteSet.run_for(self, size: Offset) -> Range? {
  claim if result is some(run) {
    run.start < run.end and @has_all(run)
  } else {
    every byte: Int { not @has(byte) }
  }

  at = @runs.find_where(run => run.size() >= size) else try @runs.find_max_by(run => run.size())
  @runs[at]
}

// Returns its first byte that's at or after `start`.
pub fn ByteSet.first_from(self, start: Offset) -> Offset? {
  claim if result is some(first) { start <= first and @has(first) }
  claim every byte: Int {
    if start <= byte and @has(byte) { result is some(first) and first <= byte }
  }

  run = try @runs.get(@count_ending_by(start))
  max(run.start, start)
}

// Returns its bytes that the other set lacks.
pub fn ByteSet.without(self, other: ByteSet) -> ByteSet {
  claim every byte: Int { result.has(byte) == (@has(byte) and not other.has(byte)) }

  // It's built from left to right, so that no run ever has to move.
  var rest = ByteSet()
  for at, run in @runs {
    invariant every byte: Int {
      rest.has(byte) == (@has(byte) and not other.has(byte) and at > 0 and byte < @runs[at - 1].end)
    }

    rest.add(run)
    spec before = rest
    for i in other.count_ending_by(run.start)..other.count_starting_by(run.end) {
      invariant every byte: Int {
        rest.has(byte)
          == (before.has(byte) and not (other.has(byte) and i > 0 and byte < other.runs[i - 1].end))
      }

      rest.remove(other.runs[i])
    }
  }

  rest
}

pub fn ByteSet.add(edit self, range: Range) {
  claim every byte: Int { @has(byte) == ((old self).has(byte) or range.has(byte)) }

  if range.is_empty() { return }

  // The runs that the range overlaps or touches all become one.
  first = @count_ending_by(range.start - 1)
  after = @count_starting_by(range.end)
  merged = if first < after {
    Range { start: min(range.start, @runs[first].start), end: max(range.end, @runs[after - 1].end) }
  } else {
    range
  }

  splice(edit @runs, first, after, [merged])
}

pub fn ByteSet.remove(edit self, range: Range) {
  claim every byte: Int { @has(byte) == ((old self).has(byte) and not range.has(byte)) }

  if range.is_empty() { return }
  first = @count_ending_by(range.start)
  after = @count_starting_by(range.end - 1)
  if first >= after { return }

  // Of the runs that the range overlaps, only the first and the last can stick out of it.
  var ends = List<Range>()
  if @runs[first].start < range.start { ends.push(Range { ..@runs[first], end: range.start }) }
  if range.end < @runs[after - 1].end { ends.push(Range { ..@runs[after - 1], start: range.end }) }
  splice(edit @runs, first, after, ends)
}

fn ByteSet.count_ending_by(self, limit: Int) -> Size {
  claim result <= @runs.size
  claim every i in 0..@runs.size { (i < result) == (@runs[i].end <= limit) }

  @runs.partition_point(run => run.end <= limit)
}

fn ByteSet.count_starting_by(self, limit: Int) -> Size {
  claim result <= @runs.size
  claim every i in 0..@runs.size { (i < result) == (@runs[i].start <= limit) }

  @runs.partition_point(run => run.start <= limit)
}

// Replaces runs[first..after]. It overwrites where it can, so that later runs seldom have to move.
fn splice(edit runs: List<Range>, first: Size, after: Size, new: [Range]) {
  require first <= after <= runs.size
  claim runs == (old runs)[..first] + new + (old runs)[after..]

  for i, run in new {
    invariant runs == (old runs)[..first] + new[..i] + (old runs)[min(first + i, after)..]

    if first + i < after { runs[first + i] = run } else { runs.insert(first + i, run) }
  }

  if first + new.size < after { runs.remove_range(first + new.size, after) }
}
