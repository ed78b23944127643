// The mistakes in a call that the Director refuses.

import ./byte_set { Offset }
import ./history { MirrorId }

// Why a call was refused. It has changed nothing.
pub type Refusal =
  // This Director has no such mirror.
  | unknown_mirror(MirrorId)
  // A request's bytes have to be reported in order, and this is the next one that it needs.
  | skipped_bytes(next: Offset)

Refusal is Shown {
  fn text(self) -> Text {
    match self {
      :unknown_mirror(id) => "there's no mirror {Int(id)}"
      :skipped_bytes(next) => "the range skips byte {next}, which the request needs next"
    }
  }
}
