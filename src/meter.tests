fn Meter.run(edit self, pace: Offset, seconds: Int) {
  for _ in 0..seconds * 10 { @record(pace / 10, @read_at + 100ms) }
}

test "a steady pace is measured exactly, and idle time doesn't lower it" {
  var meter = Meter()
  meter.run(5000, 3)
  meter.resume(1h)
  meter.run(5000, 1)
  expect meter.pace().round() == 5000.0
}

test "a change of pace shows within seconds, however long the old one lasted" {
  var meter = Meter()
  meter.run(1000, 600)
  meter.run(100, 5)
  expect 100.0 < meter.pace() < 130.0
}

test "bytes that take no time give a finite pace" {
  var meter = Meter()
  expect meter.pace() == 0.0
  meter.record(7, 0s)
  expect meter.pace() == 7000.0
}
