import ./history { MirrorId }

const first = RequestId { mirror: MirrorId(0), number: 0 }
const second = RequestId { mirror: MirrorId(1), number: 1 }
const range = Range { start: 0, end: 9 }

test "a request that's canceled before it's given out leaves no order" {
  var queue = OrderQueue()
  queue.fetch(first, range)
  queue.fetch(second, range)
  queue.shorten(first, 5)
  queue.cancel(first)
  expect queue.take_all() == [:fetch(second, range)]
}

test "one that has been given out is canceled, and isn't shortened first" {
  var queue = OrderQueue()
  queue.fetch(first, range)
  _ = queue.take_all()
  queue.shorten(first, 5)
  queue.cancel(first)
  expect queue.take_all() == [:cancel(first)]
}
