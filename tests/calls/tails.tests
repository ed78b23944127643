// Tests when a free mirror takes the tail of another's job, and how much of it.

import /mirror_director {
  Director, Fetch, Receipt, ann, bob, deliver, download, next_fetch, plan_fetches, requests_from,
  span, spoil_file, stream, summary,
}
import /src/mirror { RequestId }
import /src/options { Options }
import ./setups { after_mixed_failure, with_refetch_begun }

// After 10 s, ann is free and has shown this pace. Bob has delivered 1000..1100 of 1000..2000.
fn with_slow_bob(ann_pace: Int) -> (Director, RequestId) {
  var director = download(2000, 2, requests_from(1000))
  [first, second] = plan_fetches(edit director) else panic("two mirrors")
  _ = stream(edit director, [first], 0s, 1000s / ann_pace)
  _ = director.received(second.request, "v1", span(1000, 1100), 10s)
  (director, second.request)
}

test "a faster mirror takes a tail that lets both finish together" {
  var (director, slow) = with_slow_bob(200)
  [:shorten(request, end), :fetch(next, tail)] = director.plan(10s) else panic("a split")

  // 42 bytes at 10 a second, and 858 at 200 a second.
  expect request == slow and end == 1142 and next.mirror == ann and tail == span(1142, 2000)
  receipt = director.received(slow, "v1", span(1100, 1200), 11s)
  expect receipt.write == span(1100, 1142) and not receipt.wants_more
}

test "a faster mirror takes nothing from one that would finish before it answered" {
  (delay, splits) = each((0s, 1), (3s, 0))
  var director = download(2000, 2, requests_from(1000))
  [first, second] = plan_fetches(edit director) else panic("two mirrors")
  _ = stream(edit director, [first], delay, delay + 1s)

  // Bob needs 2.5 s more.
  _ = director.received(second.request, "v1", span(1000, 1800), 10s)
  expect plan_fetches(edit director, 10s).size == splits
}

test "a slower mirror takes nothing" {
  var director = download(1100, 2, requests_from(1000))
  [long, short] = plan_fetches(edit director) else panic("two mirrors")
  _ = deliver(edit director, short, 10s)
  _ = director.received(long.request, "v1", span(0, 110), 10s)
  expect director.plan(10s).is_empty()
}

test "a range that's nearly done isn't split" {
  var (director, slow) = with_slow_bob(1000)
  _ = director.received(slow, "v1", span(1100, 1990), 10s)
  expect director.plan(10s).is_empty()
}

test "the range that would finish last is the one that's split" {
  var director = download(3000, 3, requests_from(1000))
  fetches = plan_fetches(edit director)
  _ = deliver(edit director, fetches[0], 1s)
  _ = director.received(fetches[1].request, "v1", span(1000, 1500), 10s)
  _ = director.received(fetches[2].request, "v1", span(2000, 2100), 10s)
  expect plan_fetches(edit director, 10s).map(fetch => fetch.range.end) == [3000]
}

test "a tail is no larger than its taker's pace has earned" {
  var director = download(5100, 1)
  _ = deliver(edit director, next_fetch(edit director))
  expect summary(plan_fetches(edit director)) == [(ann, 100, 5100)]
  _ = director.add_mirror()
  expect summary(plan_fetches(edit director, 20s)) == [(bob, 5000, 5100)]
}

test "a silent mirror loses its whole range to an untried one, once it has had its time" {
  var director = download(100, 2)
  request = next_fetch(edit director).request
  expect director.plan(499ms).is_empty()
  [:cancel(canceled), :fetch(next, range)] = director.plan(500ms) else panic("a takeover")
  expect canceled == request and next.mirror == bob and range == span(0, 100)
}

test "a silent mirror has as long as `patience` says" {
  var director = download(100, 2, Options { patience: 2s })
  [silent] = plan_fetches(edit director) else panic("one fetch")
  expect summary([silent]) == [(ann, 0, 100)] and director.plan(1999ms).is_empty()
  [:cancel(canceled), :fetch(next, range)] = director.plan(2s) else panic("a takeover")
  expect canceled == silent.request and next.mirror == bob and range == span(0, 100)
}

test "a mirror that was once slow is tried again after half a minute" {
  var director = download(100, 2)
  director.stalled(next_fetch(edit director).request, 1s)
  request = next_fetch(edit director, 1s).request
  _ = director.received(request, "v1", span(0, 10), 30s)
  expect director.plan(30s).is_empty()
  expect plan_fetches(edit director, 31s).map(fetch => fetch.request.mirror) == [ann]
}

test "a try's second tail is as large as the pace of its first has earned" {
  var director = download(10_000, 1, requests_from(100, up_to: 10_000))
  _ = deliver(edit director, next_fetch(edit director))
  slow = next_fetch(edit director)
  expect slow.range == span(100, 10_000)
  _ = director.received(slow.request, "v1", span(100, 200), 20s)
  _ = director.add_mirror()
  for (now, start, end) in [(20s, 9900, 10_000), (20.5s, 9500, 9900)] {
    [:shorten(shortened, at), :fetch(request, range)] = director.plan(now) else panic("a split")
    expect shortened == slow.request and at == start
    expect request.mirror == bob and range == span(start, end)
    _ = stream(edit director, [Fetch { request, range }], now, now + 500ms)
  }
}

test "a slow refetch is never split within its block, but is begun again" {
  var (director, request) = with_refetch_begun(sent: 10, now: 12s)
  again = plan_fetches(edit director, 12s)
  expect summary(again) == [(bob, 0, 100)]
  expect director.received(request, "v1", span(10, 100), 13s) == Receipt {}
  expect director.checked(deliver(edit director, again[0], 13s)[0], false) == :blamed(bob)
}

test "a refetch that's well under way isn't thrown away on a guess" {
  var (director, _) = with_refetch_begun(sent: 30, now: 40s)
  expect director.plan(40s).is_empty()
}

test "a silent mirror is left its block until it has been silent for as long as it sent" {
  var director = after_mixed_failure(100, 2)
  refetch = next_fetch(edit director, 2s)
  _ = stream(edit director, [Fetch { ..refetch, range: span(0, 90) }], 2s, 12s)
  expect director.plan(21.9s).is_empty()
  expect summary(plan_fetches(edit director, 22s)) == [(bob, 0, 100)]
}

test "a silent mirror that's left its block still loses the later ones" {
  var director = download(300, 2, requests_from(300))
  spoil_file(edit director)
  refetch = next_fetch(edit director)
  _ = stream(edit director, [Fetch { ..refetch, range: span(0, 90) }], 0s, 10s)
  director.replace_mirror(ann)
  expect summary(plan_fetches(edit director, 19s)) == [(ann, 100, 300)]
}
