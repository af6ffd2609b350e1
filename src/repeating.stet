// Acknowledges the limit in force again, so that the utility can tell that the follower is alive.
import clock
import tasks
import ./acknowledging { Unsent }
import ./applying { Inverter }
import ./deciding { choose_now }
import ./envelopes { Watts }
import ./published

// How soon a repeat is tried again, if the choice that applies now isn't the one in force.
const repeat_pause = 250ms

// Acknowledges what applies now whenever `interval` has passed since the latest acknowledgement,
// from the first reading until the task is canceled.
pub fn keep_repeating(fixed_limit: Watts, interval: Duration) {
  // A repeat can't change the limit, isn't logged, and waits for no disk.
  claim never uses Inverter
  claim never uses Log
  claim never uses files

  // There's none before the first reading.
  claim before Unsent.repeat { published.wait_for_first returned true }

  // It's never early.
  claim before Unsent.repeat(earlier) {
    last clock.since(start) returned passed and start == earlier.made_at and passed >= interval
  }

  // It's of a choice that was made after that, and has that choice's time.
  claim before choose_now(fallback) { fallback == fixed_limit }
  claim before Unsent.repeat(earlier, applied_at) {
    is_fresh = after clock.since returned _ { choose_now called }
    is_fresh
      and last choose_now returned decision
      and earlier.choice == decision.choice
      and applied_at == decision.made_at
  }

  // The count to the next one starts no earlier than that time.
  claim before Unsent.repeat(_, _, made_at) {
    is_later = after choose_now returned _ { Clock.monotonic called }
    is_later and last Clock.monotonic returned latest and made_at == latest
  }

  if not published.wait_for_first(forever) { return }

  while acknowledging.wait_for_repeatable() is some(standing) {
    time_left = interval - clock.since(standing.made_at)
    if time_left > 0s {
      _ = tasks.sleep(time_left)
      continue
    }

    decision = choose_now(fixed_limit)
    if tasks.is_canceled() { return }

    if decision.choice == standing.choice {
      Unsent.repeat(standing, decision.made_at, Clock.monotonic())
    } else {
      _ = tasks.sleep(repeat_pause)
    }
  }
}
