// When to give up, if ever.
pub data Deadline { time: MonotonicTime? }

pub fn Deadline.new(limit: Duration?) -> Deadline {
  claim (result.time is none) == (limit is none)

  Deadline { time: limit.map(it => Clock.monotonic() + it) }
}

pub fn Deadline.is_past(self) -> Bool {
  claim if @time is none { not result }

  @time is some(time) and Clock.monotonic() >= time
}

// Returns how long the run may still take, since it has a second's grace in which to stop.
pub fn Deadline.time_allowed(self) -> Duration? { @time.map(time => time - Clock.monotonic() + 1s) }
