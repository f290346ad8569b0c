// How long one request waits for a service that's away, as it is while it restarts.
import tasks

const pause = 200ms

pub type Patience { pub readonly limit: Duration, first_failure: MonotonicTime? = none }

pub fn Patience.new(limit: Duration) -> Patience { Patience { limit } }

// Call this after a failure. It pauses and returns true if there's to be another try.
pub fn Patience.wait(edit self) -> Bool {
  now = Clock.monotonic()
  since = @first_failure else now
  @first_failure = since
  now - since < @limit and tasks.sleep(pause) is :woke
}
