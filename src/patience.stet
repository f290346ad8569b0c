// How long one request waits for a service that's away, as it is while it restarts.
import tasks

const pause = 200ms

pub type Patience { pub readonly limit: Duration, first_failure: MonotonicTime? = none }

pub fn Patience.new(limit: Duration) -> Patience { Patience { limit } }

// Whether the next failure is the first, and there's no time to wait after it.
pub spec fn Patience.is_zero(self) -> Bool { @limit <= 0s and @first_failure is none }

// Call this after a failure. It pauses and returns true if there's to be another try.
pub fn Patience.wait(edit self) -> Bool {
  // The time runs from the first failure, and nothing but a cancel cuts it short.
  claim last Clock.monotonic returned now
    and @first_failure == (old @first_failure else now)
    and @first_failure is some(since)
    and result == (now - since < @limit and pause_once returned true)
  claim if old @is_zero() { not result }

  now = Clock.monotonic()
  since = @first_failure else now
  @first_failure = since
  now - since < @limit and pause_once()
}

// Returns false if the task is canceled, as at the end of a shutdown.
fn pause_once() -> Bool { tasks.sleep(pause) is :woke }
