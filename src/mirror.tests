test "a mirror that was outrun is given twice as long, until it finishes a job" {
  request = RequestId { mirror: MirrorId(0), number: 0 }
  job = Job { request, remaining: Range { start: 0, end: 9 }, is_single_source: false, started: 0s }
  var mirror = Mirror { id: request.mirror, job }
  mirror.give_up(0, 0s)
  mirror.start(job, 0s)
  expect not mirror.has_had_time(Options {}, 999ms) and mirror.has_had_time(Options {}, 1s)

  mirror.deliver(9, 0s)
  mirror.start(job, 0s)
  expect mirror.has_had_time(Options {}, 500ms)
}
