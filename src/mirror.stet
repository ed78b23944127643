// One mirror, and the request that it's working on.

import ./byte_set { Offset, Range }
import ./history { MirrorId }
import ./meter { Meter, Time }

// Names a request. No two of a Director's requests have the same number.
pub data RequestId { mirror: MirrorId, number: Int }

pub data Job {
  request: RequestId,
  // The bytes that are still to come.
  remaining: Range,
}

pub data Mirror { id: MirrorId, job: Job? = none, meter: Meter = Meter() }

pub fn Mirror.is_working_on(self, request: RequestId) -> Bool { @job?.request == request }

pub fn Mirror.open_job(self) -> edit Job { @job else panic("the mirror has an open request") }

pub fn Mirror.start(edit self, job: Job, now: Time) {
  @job = job
  @meter.resume(now)
}

// Records that the job's bytes have arrived as far as `end`.
pub fn Mirror.deliver(edit self, end: Offset, now: Time) {
  remaining = @open_job().remaining
  @meter.record(end - remaining.start, now)
  if end < remaining.end { @open_job().remaining.start = end } else { @job = none }
}
