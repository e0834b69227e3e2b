// When to give up, if ever.
pub data Deadline { time: MonotonicTime? }

pub fn Deadline.new(limit: Duration?) -> Deadline {
  Deadline { time: limit.map(it => Clock.monotonic() + it) }
}

pub fn Deadline.is_past(self) -> Bool { @time is some(time) and Clock.monotonic() >= time }
