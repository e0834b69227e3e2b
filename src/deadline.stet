// When to give up, if ever.
pub data Deadline { time: MonotonicTime? }

pub fn Deadline.new(limit: Duration?) -> Deadline {
  claim (result.time is none) == (limit is none)

  Deadline { time: limit.map(it => Clock.monotonic() + it) }
}

pub fn Deadline.is_past(self) -> Bool {
  claim if @time is none { not result }

  @time is some(time) and Clock.monotonic() >= time
}

// Returns any time that's left, and the second's grace that a run has in which to stop.
pub fn Deadline.time_allowed(self) -> Duration? {
  @time.map(time => max(time - Clock.monotonic(), 0s) + 1s)
}
