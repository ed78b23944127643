fn Meter.run(edit self, pace: Offset, seconds: Int) {
  for _ in 0..seconds * 10 { @record(pace / 10, @read_at + 100ms) }
}

test "a steady pace is measured exactly, and the time between requests doesn't lower it" {
  var meter = Meter()
  meter.run(5000, 3)
  meter.start_request(1h)
  meter.run(5000, 1)
  expect meter.pace().round() == 5000.0
}

test "a change of pace shows within seconds, however long the old one lasted" {
  var meter = Meter()
  meter.run(1000, 600)
  meter.run(100, 5)
  expect 100.0 < meter.pace() < 130.0
}

test "bytes that take no time give a finite pace" {
  var meter = Meter()
  expect meter.pace() == 0.0
  meter.record(7, 0s)
  expect meter.pace() == 7000.0
}

// A meter that has seen 1000 bytes a second, and then a reply that took 3 s to begin.
fn distant() -> Meter {
  var meter = Meter()
  meter.run(1000, 1)
  meter.start_request(10s)
  meter.record(100, 13.1s)
  meter.run(1000, 1)
  meter
}

test "a reply's delay is measured apart from its pace" {
  expect distant().delay == 3s and distant().pace().round() == 1000.0
}

test "a silence only lowers the pace once the usual delay is over" {
  var meter = distant()
  meter.start_request(20s)
  expect meter.pace_at(23s) == meter.pace() and meter.pace_at(25s) < 200.0
}

test "a reply that's too short to time doesn't lower the pace" {
  var meter = distant()
  meter.start_request(20s)
  meter.record_whole(1, delay: 3s, now: 23s)
  expect meter.delay == 3s and meter.pace() > 990.0
}

test "a trickle doesn't pass for a delay" {
  var meter = Meter()
  for time in 1..=3 {
    meter.record(1, 10s * time)
    expect meter.delay == 0s
  }
}

test "a reply that begins slowly has a longer start-up than its delay, and a steady one doesn't" {
  var meter = Meter()
  for round in 0..5 { meter.record(100 << round, 2s + 1s * round) }

  // At the last round's pace, the 3100 bytes would have taken 1.94 of those 6 s.
  expect meter.delay == 1s and meter.capped_start_up() == 4.0625
  expect distant().slow_start() < 0.001
}

test "a delay counts in full toward the start-up, but only up to five seconds for sizing" {
  var meter = Meter()
  meter.record(100, 21s)
  meter.record(100, 22s)
  expect meter.start_up() == 20.0 and meter.capped_start_up() == 5.0
}

test "a pause doesn't pass for a slow start" {
  var meter = Meter()
  meter.record(100, 10ms)
  meter.record(100, 1m)
  meter.run(1000, 10)
  expect meter.capped_start_up() < 0.2
}
