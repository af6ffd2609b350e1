// Wakes whatever is waiting for a change in the notices that count, whether they're from the drop
// folder or kept.
import tasks

const changed = tasks.Notify.new()

pub fn announce() { changed.wake_all() }

// Tries the test again after each announcement. Returns false if it hasn't passed after `time`.
pub fn wait_until(time: Duration, test: fn() -> Bool) -> Bool { changed.wait_until(time, test) }
