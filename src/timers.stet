// Says when a length of time has gone by, on the steady clock.
pub type Timer { length: Duration, started: MonotonicTime }

pub fn Timer.new(length: Duration) -> Timer { Timer { length, started: Clock.monotonic() } }

pub fn Timer.is_due(self) -> Bool { Clock.monotonic() - @started >= @length }

pub fn Timer.restart(edit self) { @started = Clock.monotonic() }
