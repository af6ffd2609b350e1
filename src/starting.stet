// What the limit is until the drop folder has been read for the first time.
import clock
import tasks
import ./alarms { Alarm }
import ./applying { Applier, Inverter }
import ./checking { Checker }
import ./choices
import ./deciding { choose_now, time_to_next_second }
import ./envelopes { Watts }
import ./keeping
import ./published

// How long after the start the first reading counts as late.
const reading_patience = 5s

// Waits a while for the store, and then for the drop folder. Returns false if the task is canceled
// first. If the reading is late, an old limit is held to the fixed one meanwhile, and to
// what's kept.
pub fn await_first_reading(
  edit applier: Applier,
  edit checker: Checker,
  fixed_limit: Watts,
  started: MonotonicTime,
) -> Bool {
  claim result == published.wait_for_first returned true
  claim before choose_now(fallback) { fallback == fixed_limit }
  claim before Inverter.set_limit(limit) { applying.only_lowers(limit, fixed_limit) }

  published.wait_for_store(keeping.first_choice_wait - clock.since(started))
  var alarm = Alarm.new("first-reading"), time = reading_patience - clock.since(started)
  var decision = choose_now(fixed_limit)
  while not published.wait_for_first(time) {
    checker.check_until_due(edit applier, decision, fixed_limit)
    if tasks.is_canceled() { return false }

    alarm.raise("it hasn't ended after {reading_patience}")
    decision = choose_now(fixed_limit)
    choice = choices.capped(decision.choice, fixed_limit)
    if applier.needs_lowering(choice.limit()) {
      _ = tasks.uncanceled(forever, () => applier.lower_to(choice))
    }

    time = time_to_next_second(Clock.now())
  }

  alarm.clear()
  true
}
