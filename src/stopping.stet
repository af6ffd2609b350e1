// What a stop leaves in the control file, and what it waits for before the program ends.
import clock
import tasks
import ./acknowledging
import ./alarms { Alarm }
import ./applying { Applier, Inverter }
import ./checking
import ./choices { Choice }
import ./deciding { Decision, choose_now }
import ./envelopes { Watts }
import ./keeping
import ./kept
import ./log_queue
import ./published { Known, Published }

// How long a stop waits for the drop folder to be read afresh, and for a store that's unread.
const reading_patience = 5s

// How long a stop keeps trying to write the last limit.
const writing_patience = 20s

// How long it then waits for the outbox and the store, if writes are quick.
const sending_patience = 20s

// How long it waits for the log's last lines, once all else is done.
const log_patience = 1s

// Leaves the lowest of the chosen limit, the fixed one and the inverter's own. It does so at once,
// and again when the folder has been read afresh and the store has been read. Returns false if that
// couldn't be written.
pub fn stop(edit applier: Applier, fixed_limit: Watts, started: MonotonicTime) -> Bool {
  // Each choice is made with the site's fixed limit.
  claim before choose_now(fallback) { fallback == fixed_limit }

  // It asks only for such a choice, the fixed limit or, after a failure, 0. It raises no limit.
  claim never uses Inverter.set_limit except [Applier.lower_to]
  claim before Applier.lower_to(_, choice) { is_justified(choice, fixed_limit) }
  claim before Inverter.set_limit(limit) { applying.only_lowers(limit, fixed_limit) }

  // It reports success only if it has left no more than the fixed limit, its last choice, and each
  // one that it made with both the folder and the store read.
  claim result or Inverter.set_limit called
  claim if result {
    applier.held is :limit(left)
      and left <= fixed_limit
      and (last choose_now returned latest and left <= latest.choice.limit())
      and every choose_now returned made {
        if made.known.is_complete() { left <= made.choice.limit() }
      }
  }

  // Unless it logs a failure, its last choice is made with the store read, and after its own
  // reading has been published.
  claim Alarm.raise called or (last choose_now returned latest and not latest.known.lacks_store)
  claim {
    is_fresh = after Published.is_final returned true { choose_now called }
    Alarm.raise called or (last Published.is_final returned true and is_fresh)
  }

  began = Clock.monotonic()
  var wanted: Choice? = none, alarm = Alarm.new("last-reading")
  loop {
    invariant if wanted is some(choice) { is_justified(choice, fixed_limit) }
    invariant if wanted is some(choice) {
      choice.limit() <= fixed_limit and every choose_now returned made {
        if made.known.is_complete() { choice.limit() <= made.choice.limit() }
      }
    } else {
      every choose_now returned made { not made.known.is_complete() }
    }

    // These come before the decision, so that it's no older than they are.
    has_reading_ended = Published.is_final()
    waited = clock.since(began)
    checking.check_at_stop(edit applier)
    decision = choose_now(fixed_limit)
    progress = progress_of(decision.known, has_reading_ended, waited, uptime: clock.since(started))
    if progress is :late(reason) { alarm.raise(reason) }

    wanted = choice_to_leave(wanted, decision, progress, applier, fixed_limit)
    is_saved = if wanted is some(lowest) { applier.lower_to(lowest) } else { true }
    match progress {
      :too_early | :waiting =>
        published.wait_for_final(min(reading_patience - clock.since(began), 1s))
      :done | :late(_) => {
        if is_saved or clock.since(began) >= writing_patience { return is_saved }
        _ = tasks.sleep(1s)
      }
    }
  }
}

spec fn is_justified(choice: Choice, fixed_limit: Watts) -> Bool {
  (any choose_now returned made { made.choice == choice })
    or choice == :fixed(fixed_limit)
    or (choice == :fixed(0) and Alarm.raise called)
}

// How far a stop has got with reading the drop folder afresh, and the store.
type Progress =
  | too_early  // The store is unread, and even the first choice would still be waiting for it.
  | waiting
  | done
  | late(reason: LogLine)

fn progress_of(
  known: Known,
  has_reading_ended: Bool,
  waited: Duration,
  uptime: Duration,
) -> Progress {
  if has_reading_ended and known.is_complete() { return :done }
  if waited >= reading_patience {
    return :late(
      if has_reading_ended {
        "the store is unread"
      } else {
        "it hasn't ended after {reading_patience}"
      }
    )
  }

  if known.lacks_store and uptime < keeping.first_choice_wait { :too_early } else { :waiting }
}

// Returns what the limit has to be lowered to, which is never above an earlier answer. It's none
// for as long as any write might raise the limit.
fn choice_to_leave(
  earlier: Choice?,
  decision: Decision,
  progress: Progress,
  applier: Applier,
  fixed_limit: Watts,
) -> Choice? {
  // Until the store has had its time, a file may be one that it knows to be canceled.
  choice: Choice = if progress is :too_early {
    :fixed(fixed_limit)
  } else {
    choices.capped(decision.choice, fixed_limit)
  }

  if decision.known.is_complete() or applier.needs_lowering(choice.limit()) {
    return choices.lower(earlier, choice)
  }

  // With nothing to go by, only 0 is sure to raise nothing and to be within the fixed limit.
  if progress is :late(_) and applier.held is :unread | :in_doubt(_) { :fixed(0) } else { earlier }
}

// Whether the last limit was written by the end of the stop, and how long a write takes.
pub data Ending { is_saved: Bool, write_time: Duration }

// Ends the program once the outbox, the store and the log have had their time.
pub fn quit_when_sent(ending: Ending) {
  // The outbox may be on a disk that's as slow as the control file's, with two writes to
  // acknowledge: one that was under way at the stop, and the stop's own.
  patience = sending_patience + ending.write_time * 2
  tasks.uncanceled(forever, () => {
    began = Clock.monotonic()
    is_sent = acknowledging.wait_until_sent(patience)
    is_kept = kept.wait_until_settled(patience - clock.since(began))
    log_queue.wait_until_written(log_patience)
    tasks.quit(if ending.is_saved and is_sent and is_kept { 0 } else { 1 })
  })
}
