// A try is a chance for a mirror to show its pace, if that hasn't been measured lately. It's given
// a tail on the guess that it's fast, and then more tails for as long as they show it to be faster.

import ./meter { Meter, Time }
import ./options { Options }

// A small tail shows little of a mirror's pace, so a try goes on while each raises it this much.
const growth_on_try = 1.25

// The part that a mirror's latest job has in a try.
pub type TryStage = no_try | first_tail | later_tail(pace_to_beat: F64)

pub fn is_due_for_try(meter: Meter, now: Time) -> Bool { not meter.is_recent(now) }

// The pace to assume for a mirror that's due for a try. It gets the benefit of the doubt, or it
// might never be tried.
pub fn guess_pace(meter: Meter, holder_pace: F64, options: Options) -> F64 {
  max(meter.pace(), max(2.0 * holder_pace, options.starting_pace()))
}

// Whether the try goes on to another tail. The first only has to have delivered something.
pub fn TryStage.goes_on(self, meter: Meter) -> Bool {
  match self {
    :no_try => false
    :first_tail => meter.pace() > 0.0
    :later_tail(pace_to_beat) => meter.pace() > pace_to_beat
  }
}

// The stage that a mirror reaches by taking a tail now.
pub fn TryStage.next(self, meter: Meter, now: Time) -> TryStage {
  if is_due_for_try(meter, now) { return :first_tail }
  if @goes_on(meter) { :later_tail(meter.pace() * growth_on_try) } else { :no_try }
}
