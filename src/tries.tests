// A meter that has seen this many bytes in the first second.
fn after_one_second(bytes: u16) -> Meter {
  var meter = Meter()
  meter.record(bytes, 1s)
  meter
}

test "a try begins with a mirror that's untried, or hasn't been measured for half a minute" {
  stage = each(TryStage.no_try, :first_tail, :later_tail(500.0))
  expect stage.next(Meter(), 0s) == :first_tail
  expect stage.next(after_one_second(100), 30.9s) != :first_tail
  expect stage.next(after_one_second(100), 31s) == :first_tail
}

test "a try goes on if its first tail delivers, and then while its pace rises by a quarter" {
  expect not TryStage.first_tail.goes_on(Meter())
  second = TryStage.first_tail.next(after_one_second(100), 1s)
  expect second.goes_on(after_one_second(126))
  expect second.next(after_one_second(125), 1s) == :no_try
  expect TryStage.no_try.next(after_one_second(1000), 1s) == :no_try
}
