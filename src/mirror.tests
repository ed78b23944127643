const request = RequestId { mirror: MirrorId(0), number: 0 }

const job = Job {
  request,
  remaining: Range { start: 0, end: 9 },
  is_single_source: false,
  started: 0s,
}

fn rival(losses: Int) -> Mirror { Mirror { id: MirrorId(1), losses } }

test "a mirror that was outrun is given twice as long, until it finishes a job" {
  taker = rival(0)
  var mirror = Mirror { id: request.mirror, job }
  mirror.give_up(0, 0s)
  mirror.start(job, 0s)
  expect not mirror.has_had_time(taker, Options {}, 999ms)
  expect mirror.has_had_time(taker, Options {}, 1s)

  mirror.deliver(9, Options {}, 0s)
  mirror.start(job, 0s)
  expect mirror.has_had_time(taker, Options {}, 500ms)
}

test "a taker that keeps losing its jobs has to wait longer, whatever the holder's record" {
  mirror = Mirror { id: request.mirror, job, losses: each(0..=3) }
  expect not mirror.has_had_time(rival(3), Options {}, 3999ms)
  expect mirror.has_had_time(rival(3), Options {}, 4s)
}
