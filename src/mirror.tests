const request = RequestId { mirror: MirrorId(0), number: 0 }

const job = Job {
  request,
  remaining: Range { start: 0, end: 9 },
  is_single_source: false,
  started: 0s,
}

fn rival(losses: Int) -> Mirror { Mirror { id: MirrorId(1), losses } }

test "a mirror that was outrun is given twice as long, until it finishes a job" {
  taker = rival(0)
  var mirror = Mirror { id: request.mirror, job }
  mirror.give_up(0, 0s)
  mirror.start(job, 0s)
  expect not mirror.has_had_time(taker, Options {}, 999ms)
  expect mirror.has_had_time(taker, Options {}, 1s)

  if each(false, true) { mirror.deliver(9, 0s) } else { mirror.deliver_whole(delay: 0s, now: 0s) }
  mirror.start(job, 0s)
  expect mirror.has_had_time(taker, Options {}, 500ms)
}

test "a taker that keeps losing its jobs has to wait longer, whatever the holder's record" {
  losses = each(0..=3)
  mirror = Mirror { id: request.mirror, job, losses, times_outrun: losses }
  expect not mirror.has_had_time(rival(3), Options {}, 3999ms)
  expect mirror.has_had_time(rival(3), Options {}, 4s)
}

test "dropped jobs earn a holder no time, and cost a taker 32 s at most" {
  holder = Mirror { id: request.mirror, job }
  var dropper = Mirror { id: MirrorId(1), job }
  for _ in 0..100 { dropper.record_loss() }
  expect dropper.has_had_time(rival(0), Options {}, 500ms)
  expect not holder.has_had_time(dropper, Options {}, 31s)
  expect holder.has_had_time(dropper, Options {}, 32s)
}

test "of the mirrors with the most losses, the one that has waited longest goes first" {
  var slow = rival(max_losses), fast = Mirror { ..rival(max_losses), is_suspect: true }
  slow.meter.record(1, 1s)
  fast.meter.record(1000, 2s)
  expect [fast, slow].find_min_by(mirror => mirror.place_in_line()) == 1
}
