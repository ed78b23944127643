// Tests mirrors that give another label, and starting over with another version.

import /mirror_director {
  Receipt, ann, bob, deliver, download, file_of, next_fetch, plan_fetches, span, summary,
}
import /src/history { MirrorId }
import ./setups { with_both_set_aside, with_refetch_stalled, with_second_block_reserved }

test "a mirror that changes version is set aside, and only its earlier bytes stay" {
  var director = download(100, 2)
  request = next_fetch(edit director).request
  _ = director.received(request, "v1", span(0, 40), 0s)
  label = each("v2", "V1", "v1 ", "")
  expect director.received(request, label, each(span(40, 100), span(0, 0)), 0s) == Receipt {}
  expect director.standing(ann) == :other_version(label)
  [:cancel(canceled), :fetch(next, range)] = director.plan(0s) else panic("a cancel and a fetch")
  expect canceled == request and next.mirror == bob and range == span(40, 100)
}

test "starting over leaves nothing of the old version" {
  var director = download(400, 4)
  before = plan_fetches(edit director)
  expect director.checked(deliver(edit director, before[0])[0], true) == :verified
  late_check = deliver(edit director, before[1])[0]
  _ = director.received(before[2].request, "v2", span(0, 0), 0s)
  expect director.plan(0s).has(:cancel(before[2].request))

  director.start_over(file_of(200, "v2"))
  expect director.verified_bytes() == 0 and director.standing(MirrorId(2)) == :active
  orders = director.plan(0s)
  expect orders.has(:cancel(before[3].request))
  expect director.received(before[3].request, "v1", before[3].range, 0s) == Receipt {}
  expect director.standing(MirrorId(3)) == :active

  :fetch(request, range) = orders[orders.size - 1] else panic("a fetch comes last")
  checks = director.received(request, "v2", range, 0s).checks
  expect checks[1].block == late_check.block and director.checked(late_check, true) == :outdated
}

test "starting over doesn't reinstate a blamed or an unresponsive mirror" {
  var director = with_both_set_aside()
  director.start_over(file_of(200, "v2"))
  expect director.standing(ann) == :unresponsive and director.standing(bob) == :blamed
}

test "a refetch of the old version isn't continued after starting over" {
  var director = with_refetch_stalled()
  director.start_over(file_of(10, "v2"))
  expect summary(plan_fetches(edit director, 2s)) == [(bob, 0, 10)]
}

test "starting over discards a reserved block, and doesn't end its mirror's rest" {
  var (director, check) = with_second_block_reserved()
  director.start_over(file_of(150, "v2"))
  expect director.checked(check, each(true, false)) == :outdated
  expect director.plan(1999ms).is_empty()
  expect summary(plan_fetches(edit director, 2s)) == [(ann, 0, 150)]
}
