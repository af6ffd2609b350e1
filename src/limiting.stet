// The loop that keeps the inverter at the limit that applies now, between the start and the stop.
import logging
import tasks
import ./applying { Applier, Inverter }
import ./checking { Checker }
import ./choices
import ./deciding { Decision, choose_now, time_to_next_second }
import ./envelopes { Envelope, Watts }
import ./outbox { Outbox }
import ./published
import ./starting
import ./stopping { Ending }

// Sets the limit from the start until the task is canceled, and then leaves a safe one.
pub fn keep_limit(fixed_limit: Watts, started: MonotonicTime) -> Ending {
  // It never touches the drop folder, the outbox or the store, which may hang.
  claim never uses files except [Inverter]
  claim never uses Outbox

  // The only code that can raise a limit waits until the folder has been read.
  claim before follow_envelopes { published.wait_for_first returned true }

  // Only these write a limit, each with the site's fixed limit, and the stop has the last word.
  claim never uses Inverter except [starting.await_first_reading, follow_envelopes, stopping.stop]
  claim before starting.await_first_reading(_, _, fallback) {
    fallback == fixed_limit and stopping.stop never called
  }

  claim before follow_envelopes(_, _, fallback) {
    fallback == fixed_limit and stopping.stop never called
  }

  claim before stopping.stop(_, fallback) { fallback == fixed_limit }
  claim last stopping.stop returned is_saved and result.is_saved == is_saved

  var applier = Applier.new(), checker = Checker.new()
  if starting.await_first_reading(edit applier, edit checker, fixed_limit, started) {
    follow_envelopes(edit applier, edit checker, fixed_limit)
  }

  logging.info("stopping")
  is_saved = tasks.uncanceled(forever, () => stopping.stop(edit applier, fixed_limit, started))
  Ending { is_saved, write_time: applier.write_time }
}

// Keeps the inverter at the limit that applies now, until the task is canceled.
fn follow_envelopes(edit applier: Applier, edit checker: Checker, fixed_limit: Watts) {
  // Each choice is made with the site's fixed limit.
  claim before choose_now(fallback) { fallback == fixed_limit }

  // No limit is ever written but the one that's wanted then, not even the fixed limit.
  claim before Inverter.set_limit(limit) { is_wanted(limit) }

  // It never waits without having applied the latest choice, or again without a check in between.
  claim never uses published.wait_for_change except [wait_for_next_turn, Checker.check_until_due]
  claim before wait_for_next_turn {
    is_checked = after wait_for_next_turn returned _ { Inverter.read_limit called }
    is_applied = after Inverter.read_limit returned _ { Applier.apply called }
    is_checked
      and is_applied
      and last Applier.apply(_, choice) returned _
      and is_wanted(choice.limit())
  }

  var superseded = Set<Envelope>()
  loop {
    // A stop that came during the check mustn't have what it finds raised.
    if tasks.is_canceled() { return }

    decision = choose_now(fixed_limit)

    // A stop doesn't interrupt this, so that a limit isn't left without its acknowledgement.
    tasks.uncanceled(forever, () => applier.apply(decision.choice))
    superseded = log_superseded(decision, superseded)
    wait_for_next_turn(decision)
    checker.check_until_due(edit applier, decision, fixed_limit)
  }
}

fn wait_for_next_turn(decision: Decision) {
  published.wait_for_change(decision.known, time_to_next_second(decision.made_at))
}

// Whether this is the limit of the latest choice. Every wait makes the choices before it stale.
spec fn is_wanted(limit: Watts) -> Bool {
  is_fresh = (after wait_for_next_turn returned _ { choose_now called })
    and after Checker.check_until_due returned _ { choose_now called }
  is_fresh and last choose_now returned decision and limit == decision.choice.limit()
}

// Logs the envelopes that cover now and have lost to the choice, and returns them all.
fn log_superseded(decision: Decision, already_logged: Set<Envelope>) -> Set<Envelope> {
  var superseded = Set<Envelope>()
  :envelope(chosen) = decision.choice else return superseded
  for envelope in decision.known.envelopes {
    if envelope == chosen or not choices.covers(envelope, decision.made_at) { continue }
    if not superseded.has(envelope) and not already_logged.has(envelope) {
      logging.info("superseded", [("issue", "{envelope.issue}"), ("by", "{chosen.issue}")])
    }

    superseded.add(envelope)
  }

  superseded
}
