// Tests the plainest downloads call by call. tests/calls/ has a file for each other subject, and
// those import the helpers below, which are here because some read a Director's private fields.

import ./src/byte_set { Offset }
import ./src/file { Positive }

pub const ann = MirrorId(0)
pub const bob = MirrorId(1)

pub data Fetch { request: RequestId, range: Range }

pub fn span(start: Offset, end: Offset) -> Range { Range { start, end } }

// The mirror, start and end of each fetch.
pub fn summary(fetches: [Fetch]) -> List<(MirrorId, Int, Int)> {
  fetches.map(fetch => (fetch.request.mirror, Int(fetch.range.start), Int(fetch.range.end)))
}

pub fn blocks_of(checks: [Check]) -> List<Range> { checks.map(check => check.block) }

pub fn file_of(size: Offset, version: Str = "v1") -> File {
  File { size, block_size: 100, version }
}

pub fn requests_from(min_request: Positive, up_to: Positive = 5000) -> Options {
  Options { min_request, max_request: up_to }
}

// A download of version "v1", in blocks of 100 bytes.
pub fn download(size: Offset, mirrors: Int, options: Options = requests_from(100)) -> Director {
  var director = Director(file_of(size), options)
  for _ in 0..mirrors { _ = director.add_mirror() }
  director
}

// Plans, and returns just the fetches.
pub fn plan_fetches(edit director: Director, now: Time = 0s) -> List<Fetch> {
  director.plan(now).filter_map(order => if order is :fetch(request, range) {
    Fetch { request, range }
  } else {
    none
  })
}

// Plans, and returns the first fetch that's ordered.
pub fn next_fetch(edit director: Director, now: Time = 0s) -> Fetch {
  plan_fetches(edit director, now)[0]
}

// Delivers all of a request, and returns the checks that follow.
pub fn deliver(edit director: Director, fetch: Fetch, now: Time = 0s) -> List<Check> {
  director.received(fetch.request, "v1", fetch.range, now).checks
}

// Delivers requests steadily and side by side, as mirrors with no delay would.
pub fn stream(edit director: Director, fetches: [Fetch], start: Time, end: Time) -> List<Check> {
  var checks = List<Check>()
  for halves in 1..=2 {
    now = start + (end - start) * halves / 2
    for fetch in fetches {
      range = span(fetch.range.start, fetch.range.start + fetch.range.size() * halves / 2)
      checks += director.received(fetch.request, "v1", range, now).checks
    }
  }

  checks
}

// Delivers a request as far as `end`, and then stalls. Returns the checks that follow.
pub fn stall_at(edit director: Director, fetch: Fetch, end: Offset, now: Time = 0s) -> List<Check> {
  checks = director.received(fetch.request, "v1", span(fetch.range.start, end), now).checks
  director.stalled(fetch.request, now)
  checks
}

// Has a single-source job stall at `end`, be asked at once for the rest, and stall again, all at
// 0 s. Its block is then reserved. Returns the checks of the bytes that it delivered.
pub fn stall_twice_at(edit director: Director, fetch: Fetch, end: Offset) -> List<Check> {
  checks = stall_at(edit director, fetch, end)
  [rest] = plan_fetches(edit director) else panic("one fetch")
  expect rest.request.mirror == fetch.request.mirror and rest.range == span(end, fetch.range.end)
  director.stalled(rest.request, 0s)
  checks
}

// Has the mirror that's asked first deliver the whole file, and fails each block.
pub fn spoil_file(edit director: Director) {
  for check in deliver(edit director, next_fetch(edit director)) {
    _ = director.checked(check, false)
  }
}

// Saves a download, and resumes it with requests of 50 bytes.
pub fn restarted(director: Director) -> Director {
  Director.resume(director.save(), director.ledger.file, requests_from(50, up_to: 50))
}

pub fn measured_delay(director: Director, mirror: MirrorId) -> Time {
  director.schedule.mirror(mirror).meter.delay
}

pub fn is_suspect(director: Director, mirror: MirrorId) -> Bool {
  director.schedule.mirror(mirror).is_suspect
}

pub fn mark_as_blamed(edit director: Director, mirror: MirrorId) {
  director.schedule.mirror(mirror).standing = :blamed
}

test "a file is only complete once its last check passes" {
  var director = download(150, 2)
  [first, second] = plan_fetches(edit director) else panic("two mirrors")
  checks = deliver(edit director, second) + deliver(edit director, first)
  expect director.status() == :downloading and director.plan(0s).is_empty()
  expect director.checked(checks[0], true) == :verified
  expect director.status() == :downloading and director.verified_bytes() == 50
  expect director.checked(checks[1], true) == :verified
  expect director.status() == :complete and director.verified_bytes() == 150
}

test "an empty file is complete from the start" {
  var director = download(0, each(0, 1))
  expect director.status() == :complete and director.plan(0s).is_empty()
}

test "bytes that are repeated, or weren't asked for, aren't written" {
  var director = download(1000, 2)
  request = plan_fetches(edit director)[1].request
  expect director.received(request, "v1", span(0, 100), 0s) == Receipt { wants_more: true }
  expect director.received(request, "v1", span(0, 130), 0s).write == span(100, 130)
  last = director.received(request, "v1", span(120, 999), 0s)
  expect last.write == span(130, 200) and not last.wants_more
  expect director.received(request, "v1", span(100, 200), 0s) == Receipt {}
}

test "a report that skips bytes, or names an unknown mirror, is refused" {
  var director = download(1000, 1)
  request = next_fetch(edit director).request
  expect director.received(request, "v1", span(1, 9), 0s) fails :skipped_bytes(0)
  stranger = RequestId { ..request, mirror: each(bob, MirrorId(-1)) }
  expect director.received(stranger, "v1", span(0, 9), 0s) fails :unknown_mirror(_)
  expect director.received(request, "v1", span(0, 9), 0s).write == span(0, 9)
}

test "a download with no mirrors is stuck until one is added" {
  var director = download(100, 0)
  expect director.status() == :stuck
  expect director.standing(ann) fails :unknown_mirror(_)
  expect director.reinstate(ann) fails :unknown_mirror(_)
  expect director.stalled(RequestId { mirror: ann, number: 0 }, 0s) fails :unknown_mirror(_)
  expect director.add_mirror() == ann and director.status() == :downloading
}
