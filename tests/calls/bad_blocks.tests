// Tests who's blamed or suspected for a bad block, and who fetches it again.

import /mirror_director {
  ann, bob, deliver, download, next_fetch, plan_fetches, requests_from, span, spoil_file, stream,
  summary,
}
import /src/history { MirrorId }
import ./setups { after_mixed_failure }

test "a mirror that supplied a whole bad block is blamed, and its other work is reassigned" {
  var director = download(300, 2, requests_from(300))
  request = next_fetch(edit director).request
  check = director.received(request, "v1", span(0, 150), 0s).checks[0]
  expect director.checked(check, false) == :blamed(ann) and director.standing(ann) == :blamed
  [:cancel(canceled), :fetch(next, range)] = director.plan(0s) else panic("a cancel and a fetch")
  expect canceled == request and next.mirror == bob and range == span(0, 100)
}

test "bad blocks that are side by side are refetched in one request" {
  var director = download(350, 2, requests_from(400))
  spoil_file(edit director)
  expect summary(plan_fetches(edit director)) == [(bob, 0, 350)]
}

test "a mixed bad block is refetched whole by a suspect, who's blamed if it fails again" {
  var director = after_mixed_failure(1000, 3)
  expect director.standing(ann) == :active and director.standing(bob) == :active
  fetches = plan_fetches(edit director, 2s)
  expect summary(fetches) == [(ann, 0, 100), (bob, 100, 200), (MirrorId(2), 200, 250)]
  expect director.checked(deliver(edit director, fetches[0], 3s)[0], false) == :blamed(ann)
}

test "if the refetch passes, the other suspect is judged on a solo block" {
  var director = after_mixed_failure(1000, 2)
  [refetch, solo] = plan_fetches(edit director, 2s) else panic("two mirrors")
  expect director.checked(deliver(edit director, refetch, 6s)[0], true) == :verified
  expect director.standing(bob) == :active
  expect director.checked(deliver(edit director, solo, 6s)[0], false) == :blamed(bob)
}

test "a refetch waits for a busy suspect while others have work to do" {
  var director = download(1000, 2, requests_from(50))
  checks = stream(edit director, plan_fetches(edit director), 0s, 2s)
  expect summary(plan_fetches(edit director, 2s)) == [(ann, 100, 150), (bob, 150, 200)]
  _ = director.checked(checks[0], false)
  newcomer = director.add_mirror()
  expect summary(plan_fetches(edit director, 2s)) == [(newcomer, 200, 250)]
}

test "a suspect gets the last refetch, though another mirror is faster" {
  var director = download(150, 3, requests_from(50))
  [first, second, third] = plan_fetches(edit director) else panic("three mirrors")
  _ = deliver(edit director, third, 100ms)
  checks = deliver(edit director, first, 2s) + deliver(edit director, second, 2s)
  _ = director.checked(checks[0], false)
  expect summary(plan_fetches(edit director, 2s)) == [(ann, 0, 100)]
}

test "a refetch doesn't wait for suspects that have been set aside" {
  var director = after_mixed_failure(1000, 3)
  fetches = plan_fetches(edit director, 2s)
  for fetch in fetches[..2] { _ = director.received(fetch.request, "v2", span(0, 0), 2s) }
  _ = stream(edit director, [fetches[2]], 2s, 4s)
  expect summary(plan_fetches(edit director, 4s)) == [(MirrorId(2), 0, 100)]
}

test "a suspect goes back to ordinary requests once it has supplied a whole block" {
  var director = after_mixed_failure(1000, 2)
  _ = stream(edit director, [next_fetch(edit director, 2s)], 2s, 6s)
  expect summary(plan_fetches(edit director, 6s)) == [(ann, 200, 250)]
}

test "finishing an ordinary range doesn't clear a suspect" {
  var director = download(1000, 2, requests_from(50))
  [first, second] = plan_fetches(edit director) else panic("two mirrors")
  checks = deliver(edit director, first, 2s) + deliver(edit director, second, 2s)
  ordinary = next_fetch(edit director, 2s)
  _ = director.checked(checks[0], false)
  _ = deliver(edit director, ordinary, 4s)
  expect summary(plan_fetches(edit director, 4s)) == [(ann, 0, 100)]
}
