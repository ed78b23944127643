// One mirror, and the request that it's working on.

import ./byte_set { Range }
import ./history { MirrorId }

// Names a request. No two of a Director's requests have the same number.
pub data RequestId { mirror: MirrorId, number: Int }

pub data Job {
  request: RequestId,
  // The bytes that are still to come.
  remaining: Range,
}

pub data Mirror { id: MirrorId, job: Job? = none }

pub fn Mirror.is_working_on(self, request: RequestId) -> Bool { @job?.request == request }
