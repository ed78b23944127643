// Downloads that have reached a state which the tests of several subjects start from.

import /mirror_director {
  Director, ann, bob, deliver, download, file_of, next_fetch, plan_fetches, requests_from, span,
  spoil_file, stall_twice_at, stream, summary,
}
import /src/byte_set { Offset }
import /src/ledger { Check }
import /src/meter { Time }
import /src/mirror { RequestId }
import /src/options { Options }

// Ann and bob have each supplied half of the first block by 2 s, and it has failed its check.
pub fn after_mixed_failure(size: Offset, mirrors: Int) -> Director {
  var director = download(size, 2, requests_from(50))
  checks = stream(edit director, plan_fetches(edit director), 0s, 2s)
  expect director.checked(checks[0], false) == :suspected([ann, bob])
  for _ in 2..mirrors { _ = director.add_mirror() }
  director
}

// The same failure, in a file of one block. Ann was asked for the refetch at 2 s, and has sent this
// much of it by `now`.
pub fn with_refetch_begun(sent: Offset = 30, now: Time = 2s) -> (Director, RequestId) {
  var director = after_mixed_failure(100, 2)
  request = next_fetch(edit director, 2s).request
  _ = director.received(request, "v1", span(0, sent), now)
  (director, request)
}

// That refetch has stalled after 30 bytes, at 2 s.
pub fn with_refetch_stalled() -> Director {
  var (director, request) = with_refetch_begun()
  director.stalled(request, 2s)
  director
}

// Ann, the only mirror, has sent 90 bytes of a refetch. She has then stalled twice, at 0 s.
pub fn with_reserved_block() -> Director {
  var director = download(100, 1)
  spoil_file(edit director)
  director.replace_mirror(ann)
  refetches = plan_fetches(edit director)
  expect summary(refetches) == [(ann, 0, 100)]
  _ = stall_twice_at(edit director, refetches[0], 90)
  director
}

// Ann, the only mirror, has sent 0..130 of a refetch of both blocks, and stalled twice at 0 s. This
// also returns the first block's check.
pub fn with_second_block_reserved() -> (Director, Check) {
  var director = download(200, 1, Options {})
  spoil_file(edit director)
  director.replace_mirror(ann)
  refetches = plan_fetches(edit director)
  expect summary(refetches) == [(ann, 0, 200)]
  check = stall_twice_at(edit director, refetches[0], 130)[0]
  expect check.block == span(0, 100)
  (director, check)
}

// Bob has been blamed, and ann has stalled five times by 4 minutes.
pub fn with_both_set_aside() -> Director {
  var director = download(200, 2)
  [first, second] = plan_fetches(edit director) else panic("two mirrors")
  _ = director.checked(deliver(edit director, second)[0], false)
  director.stalled(first.request, 0s)
  for minute in 1..=4 {
    director.stalled(next_fetch(edit director, 1m * minute).request, 1m * minute)
  }

  director
}

pub const four_blocks = file_of(400)

// A download of `four_blocks`, whose one mirror was asked for all of it and has delivered 0..250.
// The first block has passed, and the second's check isn't answered.
pub fn partway() -> (Director, RequestId, List<Check>) {
  var director = download(400, 1, Options {})
  request = next_fetch(edit director).request
  checks = director.received(request, "v1", span(0, 250), 0s).checks
  _ = director.checked(checks[0], true)
  (director, request, checks)
}
