// How much the server does at a time. Tests give it a slower pace, so that a few customers are
// enough to fill a reply, or to keep a loan filling.
import settings

pub data Pace {
  // The most stand-ins in a reply. Any one update fits, and so do two batches of any minimum size.
  reply_size: Size = 10_000,
  // How many customers one step of a loan or an import deals with, and how long until its next
  // step.
  rows_per_step: Size = 1_000,
  pause: Duration = 0s,
}

pub fn current() -> Pace { settings.Given<Pace>.get() }

// A step has to give its row a new time, even if the clock hasn't moved.
pub fn next_step_at(last: Moment?, now: Moment) -> Moment {
  next = now + current().pause
  if last == next { next + 1ms } else { next }
}
