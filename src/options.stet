// The settings that tune a download. None of them affects what counts as complete, or who's blamed.

import ./file { Positive }

// Settings that tune a download.
pub data Options {
  // The size in bytes of a mirror's requests.
  min_request: Positive = 256 * 1024,
}
