import ./src/byte_set { Offset }
import ./src/file { Positive }

const ann = MirrorId(0)
const bob = MirrorId(1)

data Fetch { request: RequestId, range: Range }

fn span(start: Offset, end: Offset) -> Range { Range { start, end } }

// A download of version "v1", in blocks of 100 bytes.
fn download(size: Offset, mirrors: Int, min_request: Positive = 100) -> Director {
  var director = Director(File { size, block_size: 100, version: "v1" }, Options { min_request })
  for _ in 0..mirrors { _ = director.add_mirror() }
  director
}

fn Director.fetches(edit self) -> List<Fetch> {
  @plan().filter_map(order => if order is :fetch(request, range) {
    Fetch { request, range }
  } else {
    none
  })
}

// Delivers all of a request, and returns the checks that follow.
fn Director.deliver(edit self, fetch: Fetch) -> List<Check> {
  @received(fetch.request, "v1", fetch.range).checks
}

fn summary(fetches: [Fetch]) -> List<(MirrorId, Int, Int)> {
  fetches.map(fetch => (fetch.request.mirror, Int(fetch.range.start), Int(fetch.range.end)))
}

test "each mirror gets one range at a time, which ends with a block" {
  var director = download(1000, 2, min_request: 250)
  fetches = director.fetches()
  expect summary(fetches) == [(ann, 0, 200), (bob, 200, 400)]
  expect director.plan().is_empty()
}

test "a file is only complete once its last check passes" {
  var director = download(150, 2)
  [first, second] = director.fetches() else panic("two mirrors")
  checks = director.deliver(second) + director.deliver(first)
  expect director.status() == :downloading and director.plan().is_empty()
  expect director.checked(checks[0], true) == :verified
  expect director.status() == :downloading and director.verified_bytes() == 50
  expect director.checked(checks[1], true) == :verified
  expect director.status() == :complete and director.verified_bytes() == 150
}

test "an empty file is complete from the start" {
  var director = download(0, each(0, 1))
  expect director.status() == :complete and director.plan().is_empty()
}

test "bytes that are repeated, or weren't asked for, aren't written" {
  var director = download(1000, 2)
  request = director.fetches()[1].request
  expect director.received(request, "v1", span(0, 100)) == Receipt { wants_more: true }
  expect director.received(request, "v1", span(0, 130)).write == span(100, 130)
  last = director.received(request, "v1", span(120, 999))
  expect last.write == span(130, 200) and not last.wants_more
  expect director.received(request, "v1", span(100, 200)) == Receipt {}
}

test "a report that skips bytes, or names an unknown mirror, is refused" {
  var director = download(1000, 1)
  request = director.fetches()[0].request
  expect director.received(request, "v1", span(1, 9)) fails :skipped_bytes(0)
  stranger = RequestId { ..request, mirror: each(bob, MirrorId(-1)) }
  expect director.received(stranger, "v1", span(0, 9)) fails :unknown_mirror(_)
  expect director.received(request, "v1", span(0, 9)).write == span(0, 9)
}
