// How long a request may wait, given its deadline and the cutover's window.

// When a cutover's window closes, or none if it has no window.
pub type WindowEnd = MonotonicTime?

pub data Allowance {
  time: Duration,

  // Whether that's all that's left of the window, and not the request's own deadline.
  is_rest_of_window: Bool,
}

// Returns how long a request that's made now may wait, or none if the window has closed.
pub fn allowance(deadline: Duration, window_end: WindowEnd) -> Allowance? {
  claim match window_end {
    none => result == Allowance { time: deadline, is_rest_of_window: false }
    some(end) => last Clock.monotonic returned now and match result {
      none => now >= end
      some(allowed) => now < end
        and allowed.time <= deadline
        and allowed.time <= end - now
        and allowed.time == if allowed.is_rest_of_window { end - now } else { deadline }
    }
  }

  end = window_end else return Allowance { time: deadline, is_rest_of_window: false }
  left = end - Clock.monotonic()
  if left <= 0s { return none }
  Allowance { time: min(deadline, left), is_rest_of_window: left <= deadline }
}
