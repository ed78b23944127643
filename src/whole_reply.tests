import ./byte_set { Range }
import ./history { MirrorId }
import ./mirror { Job }

// The delay after a whole reply that took this long, from a mirror whose delay was `known`. Blocks
// have 100 bytes, and `min_request` is 10.
fn delay_after(
  size: Offset,
  took: Time,
  known: Time = 3s,
  is_single_source: Bool = false,
  has_refetches_waiting: Bool = false,
) -> Time {
  var mirror = Mirror { id: MirrorId(0) }
  mirror.meter.record_whole(1, delay: known, now: known)
  remaining = Range { start: 0, end: size }
  mirror.start(Job { request: none, remaining, is_single_source, started: 20s }, 20s)
  file = File { size: 1000, block_size: 100, version: "v1" }
  options = Options { min_request: 10 }
  delay_after_whole_reply(mirror, has_refetches_waiting, file, options, 20s + took)
}

test "a small reply's wait is taken as all delay, up to five seconds" {
  (took, delay) = each((1s, 1s), (3s, 3s), (4s, 4s), (9s, 5s))
  expect delay_after(each(1, 10), took) == delay
}

test "a larger reply that's reported whole can only shorten the delay" {
  (took, delay) = each((1s, 1s), (4s, 3s))
  expect delay_after(each(11, 1000), took) == delay
}

test "a refetch of one block is small while more are waiting, or if the delay isn't known" {
  expect delay_after(100, 4s, is_single_source: true) == 3s
  expect delay_after(100, 4s, known: 0s, is_single_source: true) == 4s
  expect delay_after(100, 4s, is_single_source: true, has_refetches_waiting: true) == 4s
  expect delay_after(200, 4s, is_single_source: true, has_refetches_waiting: true) == 3s
  expect delay_after(100, 4s, has_refetches_waiting: true) == 3s
}
