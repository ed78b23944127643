// Tests which range a free mirror is given, and how large it is.

import /mirror_director {
  Fetch, ann, bob, deliver, download, measured_delay, next_fetch, plan_fetches, requests_from, span,
  stream, summary,
}
import /src/options { Options }

test "each mirror gets one range at a time, which ends with a block" {
  var director = download(1000, 2, requests_from(250))
  fetches = plan_fetches(edit director)
  expect summary(fetches) == [(ann, 0, 200), (bob, 200, 400)]
  expect director.plan(0s).is_empty()
}

test "a request holds two seconds of its mirror's work, within the limits" {
  var director = download(100_000, 3)
  fetches = plan_fetches(edit director)
  _ = deliver(edit director, fetches[0], 1ms)
  _ = deliver(edit director, fetches[1], 250ms)
  _ = stream(edit director, [fetches[2]], 0s, 10s)
  expect plan_fetches(edit director, 10s).map(fetch => fetch.range.size()) == [5000, 800, 100]
}

test "a request holds as much of its mirror's work as `request_time` says" {
  var director = download(100_000, 1, Options { min_request: 100, request_time: 10s })
  _ = stream(edit director, plan_fetches(edit director), 0s, 500ms)
  expect summary(plan_fetches(edit director, 500ms)) == [(ann, 100, 2100)]
}

test "a small reply that's reported whole is taken as all delay, up to five seconds" {
  (took, next) = each((1s, 5000), (5s, 5000), (10s, 2500), (30s, 1000))
  var director = download(100_000, 1, Options { min_request: 1000 })
  _ = deliver(edit director, next_fetch(edit director), took)
  expect next_fetch(edit director, took).range.size() == next
}

test "a lone refetch that's reported whole doesn't lengthen a delay that's known" {
  var director = download(10_000, 1, requests_from(50))
  _ = deliver(edit director, next_fetch(edit director), 1s)
  checks = deliver(edit director, next_fetch(edit director, 1s), 2s)
  _ = director.checked(checks[0], false)
  director.reinstate(ann)
  refetch = next_fetch(edit director, 2s)
  _ = deliver(edit director, refetch, 6s)
  expect refetch.range == span(0, 100) and measured_delay(director, ann) == 1s
}

test "a time that's earlier than the last one counts as the last one" {
  var director = download(100_000, 1)
  fetch = next_fetch(edit director, 10s)
  _ = director.plan(10.25s)
  _ = deliver(edit director, fetch, 0s)
  expect next_fetch(edit director).range.size() == 800
}

test "the last range goes to the fastest mirror" {
  var director = download(300, 2)
  fetches = plan_fetches(edit director)
  _ = deliver(edit director, fetches[1], 1s)
  _ = deliver(edit director, fetches[0], 2s)
  expect summary(plan_fetches(edit director, 2s)) == [(bob, 200, 300)]
}

test "a gap that isn't worth a mirror's delay is left to the one that dropped it" {
  var director = download(10_000, 2)
  [first, second] = plan_fetches(edit director) else panic("two mirrors")
  _ = stream(edit director, [Fetch { ..first, range: span(0, 90) }, second], 1s, 2s)
  director.stalled(first.request, 2s)
  expect next_fetch(edit director, 2s).range.start == 200
  expect summary(plan_fetches(edit director, 3s)) == [(ann, 90, 100)]
}
