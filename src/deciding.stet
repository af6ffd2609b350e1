// Chooses the limit for the present moment, from all that's known.
import tasks
import ./choices { Choice }
import ./envelopes { Watts }
import ./published { Known }

// A choice, with the envelopes and the time that it was made from.
pub data Decision { choice: Choice, known: Known, made_at: Moment }

pub fn choose_now(fixed_limit: Watts) -> Decision {
  // The choice is made from all of the known envelopes, at the present time.
  claim last published.known returned known and last Clock.now returned now and {
    choice = choices.choose(known.envelopes, now, fixed_limit)
    allowed = if known.lacks_store { choices.capped(choice, fixed_limit) } else { choice }
    result == Decision { choice: allowed, known, made_at: now }
  }

  known = published.known()
  now = Clock.now()
  choice = choices.choose(known.envelopes, now, fixed_limit)
  allowed = if known.lacks_store { choices.capped(choice, fixed_limit) } else { choice }
  Decision { choice: allowed, known, made_at: now }
}

// Waits until a new decision would have another choice or other envelopes, or the task is canceled.
pub fn wait_until_outdated(decision: Decision, fixed_limit: Watts) {
  while not tasks.is_canceled() {
    current = choose_now(fixed_limit)
    if current.choice != decision.choice or current.known != decision.known { return }
    published.wait_for_change(decision.known, time_to_next_second(current.made_at))
  }
}

// Choosing again at each whole second meets the edges of windows, follows a clock that's been set,
// and retries whatever failed. It's never 0s, so the loop can't spin.
pub fn time_to_next_second(chosen_at: Moment) -> Duration {
  (chosen_at.round_down(1s) + 1s - Clock.now()).clamp(5ms, 1s)
}
