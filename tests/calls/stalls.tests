// Tests rests and setting aside, and then what becomes of a single-source job that stalls.

import /mirror_director {
  Receipt, ann, bob, deliver, download, measured_delay, next_fetch, plan_fetches, requests_from,
  restarted, span, spoil_file, stall_at, stall_twice_at, stream, summary,
}
import /src/options { Options }
import ./setups {
  after_mixed_failure, with_both_set_aside, with_refetch_stalled, with_reserved_block,
  with_second_block_reserved,
}

test "after a stall, another mirror gets the rest of the range, and late bytes aren't written" {
  var director = download(100, 2)
  request = next_fetch(edit director).request
  _ = director.received(request, "v1", span(0, 40), 1s)
  director.stalled(request, 5s)
  expect summary(plan_fetches(edit director, 5s)) == [(bob, 40, 100)]
  expect director.received(request, "v1", span(40, 100), 6s) == Receipt {}
}

test "a mirror that drops an ordinary range loses its turn" {
  var director = download(300, 2)
  [first, second] = plan_fetches(edit director) else panic("two mirrors")
  _ = deliver(edit director, first, 1s)
  _ = deliver(edit director, second, 2s)
  _ = stall_at(edit director, next_fetch(edit director, 2s), 210, 2s)
  expect summary(plan_fetches(edit director, 3s)) == [(bob, 210, 300)]
}

test "a mirror rests for longer after each stall, and is set aside after the fifth" {
  var director = download(100, 1), request = next_fetch(edit director).request
  for (stall, retry) in [(0s, 1s), (1s, 3s), (3s, 7s), (7s, 15s)] {
    director.stalled(request, stall)
    director.stalled(request, stall)  // A second report of the same stall doesn't count.
    expect director.plan(retry - 1us).is_empty() and director.status() == :downloading
    request = next_fetch(edit director, retry).request
  }

  director.stalled(request, 15s)
  expect director.standing(ann) == :unresponsive
  expect director.plan(1h).is_empty() and director.status() == :stuck

  director.reinstate(ann)
  expect director.status() == :downloading
    and summary(plan_fetches(edit director, 1h)) == [(ann, 0, 100)]
}

test "rests and the limit on stalls follow `first_rest` and `max_stalls`" {
  var director = download(100, 1, Options { first_rest: 3s, max_stalls: 3 })
  var request = next_fetch(edit director).request
  for (stall, retry) in [(1s, 4s), (5s, 11s)] {
    director.stalled(request, stall)
    expect director.plan(retry - 1ms).is_empty()
    request = next_fetch(edit director, retry).request
  }

  director.stalled(request, 12s)
  expect director.standing(ann) == :unresponsive
}

test "a mirror that delivers something between its stalls stays active" {
  var director = download(100, 1)
  for byte in 0..20 {
    now = 1s * byte
    request = next_fetch(edit director, now).request
    expect director.received(request, "v1", span(byte, byte + 1), now).write is not none
    director.stalled(request, now)
  }

  expect director.standing(ann) == :active
}

test "a mirror that's reinstated works at once, and its stalls are counted afresh" {
  var director = with_both_set_aside()
  director.reinstate(ann)
  director.stalled(next_fetch(edit director, 4m).request, 4m)
  expect director.standing(ann) == :active
}

test "a refetch that stalls before its first byte goes to another mirror" {
  var director = after_mixed_failure(100, 2)
  director.stalled(next_fetch(edit director, 2s).request, 2s)
  expect summary(plan_fetches(edit director, 2s)) == [(bob, 0, 100)]
}

test "a refetch that's cut off is continued by its mirror, or else begun again by another" {
  var director = with_refetch_stalled()
  rest = plan_fetches(edit director, 2s)
  expect summary(rest) == [(ann, 30, 100)]

  // The block is reserved for her at first, but nothing more comes from her.
  director.stalled(rest[0].request, 2s)
  expect director.plan(2s).is_empty()
  again = plan_fetches(edit director, 12s)
  expect summary(again) == [(bob, 0, 100)]
  expect director.checked(deliver(edit director, again[0], 13s)[0], false) == :blamed(bob)
}

test "a refetch that's continued shows its mirror's delay, like any other request" {
  var director = with_refetch_stalled()
  _ = stream(edit director, plan_fetches(edit director, 2s), 5s, 6s)
  expect measured_delay(director, ann) == 3s
}

test "a mirror that's set aside by a stall isn't asked to continue its refetch" {
  var director = download(100, 1, Options { max_stalls: 1 })
  spoil_file(edit director)
  _ = director.add_mirror()
  _ = stall_at(edit director, next_fetch(edit director), 30)
  expect director.plan(0s).is_empty() and director.status() == :stuck
}

test "a mirror continues with its reserved block after its rest, and answers for it" {
  var director = with_reserved_block()
  expect director.plan(2s - 1us).is_empty()
  rest = plan_fetches(edit director, 2s)
  expect summary(rest) == [(ann, 90, 100)]
  expect director.checked(deliver(edit director, rest[0], 2s)[0], false) == :blamed(ann)
}

test "a suspect continues with its solo block after a rest, and answers for it" {
  var director = download(200, 2, requests_from(50, up_to: 50))
  checks = stream(edit director, plan_fetches(edit director), 0s, 0s)
  expect director.checked(checks[0], false) == :suspected([ann, bob])
  fetches = plan_fetches(edit director)
  expect summary(fetches) == [(ann, 0, 100), (bob, 100, 200)]
  _ = stall_twice_at(edit director, fetches[1], 130)
  expect director.plan(1999ms).is_empty()
  again = plan_fetches(edit director, 2s)
  expect summary(again) == [(bob, 130, 200)]
  expect director.checked(deliver(edit director, again[0], 2s)[0], false) == :blamed(bob)
}

test "only the block that a resting mirror has begun is reserved for it" {
  var director = download(300, 2, requests_from(300))
  spoil_file(edit director)
  _ = stall_twice_at(edit director, next_fetch(edit director), 130)
  director.reinstate(ann)
  expect summary(plan_fetches(edit director)) == [(ann, 200, 300)]
  expect summary(plan_fetches(edit director, 2s)) == [(bob, 130, 200)]
}

test "a block is reserved for an unresponsive mirror until another is free to take it" {
  var director = with_reserved_block()
  for now in [2s, 6s, 14s] {
    director.stalled(next_fetch(edit director, now).request, now)
  }

  expect director.plan(1m).is_empty() and director.status() == :stuck
  if each(false, true) {
    director.reinstate(ann)
    expect summary(plan_fetches(edit director, 1m)) == [(ann, 90, 100)]
  } else {
    _ = director.add_mirror()
    expect summary(plan_fetches(edit director, 1m)) == [(bob, 0, 100)]
  }
}

test "a mirror that's blamed loses its reserved block, and has no request to cancel" {
  var (director, check) = with_second_block_reserved()
  expect director.checked(check, false) == :blamed(ann)
  expect director.plan(0s).is_empty() and director.status() == :stuck
  director.reinstate(ann)
  expect summary(plan_fetches(edit director)) == [(ann, 0, 200)]
}

test "a reserved block is begun again after a replacement or a restart" {
  var director = with_reserved_block()
  if each(false, true) { director.replace_mirror(ann) } else { director = restarted(director) }
  [:fetch(_, range)] = director.plan(0s) else panic("a fetch, and nothing to cancel")
  expect range == span(0, 100)
}
