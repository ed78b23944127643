// Tests putting a new mirror in another's place.

import /mirror_director {
  Director, Fetch, Receipt, Status, ann, blocks_of, bob, deliver, download, is_suspect, next_fetch,
  plan_fetches, requests_from, span, stream, summary,
}
import /src/file { File }
import /src/history { MirrorId }
import /src/options { Options }
import ./setups { after_mixed_failure, four_blocks, partway, with_refetch_begun }

test "a replacement goes on from the old mirror's bytes, and the old request is ignored" {
  var (director, withdrawn, earlier) = partway()
  director.replace_mirror(ann)
  expect director.status() == :downloading and director.verified_bytes() == 100
  [:cancel(canceled), :fetch(request, range)] = director.plan(0s) else panic("a cancel and a fetch")
  expect canceled == withdrawn and request.mirror == ann and request.number != withdrawn.number
  expect range == span(250, 400)

  if each(false, true) {
    expect director.received(withdrawn, "v1", span(250, 300), 0s) == Receipt {}
    expect director.received(withdrawn, "v0", span(0, 0), 0s) == Receipt {}
    for _ in 0..5 { director.stalled(withdrawn, 0s) }
    expect director.standing(ann) == :active and director.plan(0s).is_empty()
  }

  checks = deliver(edit director, Fetch { request, range })
  expect blocks_of(checks) == [span(200, 300), span(300, 400)]
  for check in checks + [earlier[1]] { expect director.checked(check, true) == :verified }
  expect director.status() == :complete
}

test "replacing a mirror that has another version gets a stuck download going" {
  var director = download(400, 1, Options {})
  _ = director.received(next_fetch(edit director).request, "v0", span(0, 0), 0s)
  expect director.status() == :stuck
  director.replace_mirror(ann)
  expect director.status() == :downloading and director.standing(ann) == :active
  expect summary(plan_fetches(edit director)) == [(ann, 0, 400)]
}

test "a replacement has no stalls or rest, and is only set aside by its own fifth stall" {
  (stalls, status) = each((4, Status.downloading), (5, Status.stuck))
  var director = download(400, 1, Options {})
  for minute in 1..=stalls {
    director.stalled(next_fetch(edit director, 1m * minute).request, 1m * minute)
  }

  expect director.plan(1m * stalls).is_empty() and director.status() == status
  director.replace_mirror(ann)
  for minute in stalls..stalls + 5 {
    expect director.status() == :downloading and director.standing(ann) == :active
    fetches = plan_fetches(edit director, 1m * minute)
    expect summary(fetches) == [(ann, 0, 400)]
    director.stalled(fetches[0].request, 1m * minute)
  }

  expect director.standing(ann) == :unresponsive
}

test "a replacement doesn't inherit the old mirror's pace" {
  var director = Director(File { size: 1 << 30, block_size: 1 << 20, version: "v1" }, Options {})
  _ = director.add_mirror()
  var now = 0s
  while now < 10s {
    fetches = plan_fetches(edit director, now)
    end = now + 1s * fetches[0].range.size() / (50 << 20)
    _ = stream(edit director, fetches, now, end)
    now = end
  }

  if each(false, true) {
    expect next_fetch(edit director, now).range.size() > (90 << 20)
  }

  director.replace_mirror(ann)
  expect plan_fetches(edit director, now).map(fetch => fetch.range.size()) == [256 << 10]
}

test "a suspect's replacement isn't a suspect" {
  var director = download(400, 2, requests_from(50, up_to: 50))
  checks = stream(edit director, plan_fetches(edit director), 0s, 0s)
  expect director.checked(checks[0], false) == :suspected([ann, bob])
  director.replace_mirror(ann)
  [:fetch(first, refetch), :fetch(second, range)] = director.plan(0s) else panic("two fetches")
  expect first.mirror == bob and refetch == span(0, 100)
  expect second.mirror == ann and range == span(100, 150)
}

test "replacing a mirror twice cancels once, and leaves the other mirrors and numbers alone" {
  var director = download(400, 2, requests_from(100, up_to: 100))
  [first, second] = plan_fetches(edit director) else panic("two mirrors")
  for stranger in [MirrorId(2), MirrorId(-1)] {
    expect director.replace_mirror(stranger) fails :unknown_mirror(_)
  }

  expect director.plan(0s).is_empty()
  for _ in 0..2 { director.replace_mirror(bob) }
  [:cancel(canceled), :fetch(request, range)] = director.plan(0s) else panic("a cancel and a fetch")
  expect canceled == second.request and request.mirror == bob and range == span(100, 200)
  expect director.received(first.request, "v1", span(0, 100), 0s).write == span(0, 100)
  expect director.add_mirror() == MirrorId(2)
}

test "a record has the mirror that was in each place when it was saved" {
  var director = download(400, 1, Options {})
  checks = deliver(edit director, next_fetch(edit director))
  expect director.checked(checks[0], false) == :blamed(ann)
  for check in checks[1..] { expect director.checked(check, true) == :verified }
  before = director.save()
  director.replace_mirror(ann)

  if each(false, true) {
    director = Director.resume(director.save(), four_blocks, Options {})
  } else {
    director = Director.resume(before, four_blocks, Options {})
    expect director.standing(ann) == :blamed and director.status() == :stuck
    director.replace_mirror(ann)
  }

  expect director.standing(ann) == :active and director.status() == :downloading
  [:fetch(request, range)] = director.plan(0s) else panic("one fetch")
  expect request.mirror == ann and range == span(0, 100)
}

test "a complete download stays complete when a mirror is replaced" {
  var director = download(400, 1, Options {})
  for check in deliver(edit director, next_fetch(edit director)) {
    _ = director.checked(check, true)
  }

  director.replace_mirror(ann)
  expect director.status() == :complete and director.verified_bytes() == 400
  expect director.plan(0s).is_empty()
}

test "a replacement only answers for the bytes that it sent itself" {
  var (director, _, earlier) = partway()
  director.replace_mirror(ann)
  fetch = next_fetch(edit director)
  expect director.checked(earlier[1], false) == :suspected([])
  expect director.standing(ann) == :active and not is_suspect(director, ann)

  [mixed, own] = deliver(edit director, fetch) else panic("its request is still open")
  expect director.checked(mixed, false) == :suspected([ann]) and director.standing(ann) == :active
  expect director.checked(own, false) == :blamed(ann)
}

test "a refetch is begun again by its mirror's replacement, even if it was about to be continued" {
  var (director, withdrawn) = with_refetch_begun()
  if each(false, true) { director.stalled(withdrawn, 2s) }
  for mirror in [ann, bob] { director.replace_mirror(mirror) }
  again = plan_fetches(edit director, 2s)
  expect summary(again) == [(ann, 0, 100)]
  expect director.checked(deliver(edit director, again[0], 3s)[0], false) == :blamed(ann)
}

test "a refetch that fails after its mirror was replaced is fetched whole once more" {
  var director = after_mixed_failure(100, 2)
  check = deliver(edit director, next_fetch(edit director, 2s), 2s)[0]
  director.replace_mirror(ann)
  expect director.checked(check, false) == :suspected([]) and director.standing(ann) == :active
  expect summary(plan_fetches(edit director, 2s)) == [(bob, 0, 100)]
}
