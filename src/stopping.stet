// What a stop leaves in the control file, and what it waits for before the program ends.
import clock
import tasks
import ./acknowledging
import ./alarms { Alarm }
import ./applying { Applier, Inverter }
import ./checking
import ./choices { Choice }
import ./deciding { Decision, choose_now }
import ./envelopes { Watts }
import ./keeping
import ./kept
import ./log_queue
import ./published { Published }

// How long a stop waits for the drop folder to be read afresh, and for a store that's unread.
const reading_patience = 5s

// How long a stop keeps trying to write the last limit.
const writing_patience = 20s

// How long it then waits for the outbox and the store, if writes are quick.
const sending_patience = 20s

// How long it waits for the log's last lines, once all else is done.
const log_patience = 1s

// Leaves the lowest of the chosen limit, the fixed one and the inverter's own. It does so at once,
// and again when the folder has been read afresh and the store has been read. Returns false if that
// couldn't be written.
pub fn stop(edit applier: Applier, fixed_limit: Watts, started: MonotonicTime) -> Bool {
  // Each choice is made with the site's fixed limit.
  claim before choose_now(fallback) { fallback == fixed_limit }

  // It asks only for such a choice, the fixed limit or, after a failure, 0. It raises no limit.
  claim never uses Inverter.set_limit except [Applier.lower_to]
  claim before Applier.lower_to(_, choice) {
    (any choose_now returned made { made.choice == choice })
      or choice == :fixed(fixed_limit)
      or (choice == :fixed(0) and Alarm.raise called)
  }

  claim before Inverter.set_limit(limit) { applying.only_lowers(limit, fixed_limit) }

  // It reports success only if it has left no more than the fixed limit, its last choice, and each
  // one that it made with both the folder and the store read.
  claim result or Inverter.set_limit called
  claim if result {
    applier.held is :limit(left)
      and left <= fixed_limit
      and (last choose_now returned latest and left <= latest.choice.limit())
      and every choose_now returned made {
        if made.known.is_complete() { left <= made.choice.limit() }
      }
  }

  // Unless it logs a failure, its last choice is made with the store read, and after its own
  // reading has been published.
  claim Alarm.raise called or (last choose_now returned latest and not latest.known.lacks_store)
  claim {
    is_fresh = after Published.is_final returned true { choose_now called }
    Alarm.raise called or (last Published.is_final returned true and is_fresh)
  }

  began = Clock.monotonic()
  var wanted: Choice? = none, alarm = Alarm.new("last-reading")
  loop {
    invariant if wanted is some(choice) {
      choice.limit() <= fixed_limit and every choose_now returned made {
        if made.known.is_complete() { choice.limit() <= made.choice.limit() }
      }
    } else {
      every choose_now returned made { not made.known.is_complete() }
    }

    is_final = Published.is_final()
    is_time_up = clock.since(began) >= reading_patience
    checking.check_at_stop(edit applier)
    Decision { choice: current, known, .. } = choose_now(fixed_limit)
    is_read = is_final and known.is_complete()
    is_late = is_time_up and not is_read
    if is_late {
      alarm.raise(
        if is_final { "the store is unread" } else { "it hasn't ended after {reading_patience}" }
      )
    }

    // Until the store has had its time, a file may be one that it knows to be canceled.
    is_early =
      known.lacks_store and not is_late and clock.since(started) < keeping.first_choice_wait
    choice = if is_early { :fixed(fixed_limit) } else { choices.capped(current, fixed_limit) }
    if known.is_complete() or applier.needs_lowering(choice.limit()) {
      wanted = choices.lower(wanted, choice)
    } else if is_late and applier.held is :unread | :in_doubt(_) {
      // With nothing to go by, only 0 is sure to raise nothing and to be within the fixed limit.
      wanted = :fixed(0)
    }

    is_saved = if wanted is some(lowest) { applier.lower_to(lowest) } else { true }
    if not is_read and not is_late {
      published.wait_for_final(min(reading_patience - clock.since(began), 1s))
    } else if is_saved or clock.since(began) >= writing_patience {
      return is_saved
    } else {
      _ = tasks.sleep(1s)
    }
  }
}

// Whether the last limit was written by the end of the stop, and how long a write takes.
pub data Ending { is_saved: Bool, write_time: Duration }

// Ends the program once the outbox, the store and the log have had their time.
pub fn quit_when_sent(ending: Ending) {
  // The outbox may be on a disk that's as slow as the control file's, with two writes to
  // acknowledge: one that was under way at the stop, and the stop's own.
  patience = sending_patience + ending.write_time * 2
  tasks.uncanceled(forever, () => {
    began = Clock.monotonic()
    is_sent = acknowledging.wait_until_sent(patience)
    is_kept = kept.wait_until_settled(patience - clock.since(began))
    log_queue.wait_until_written(log_patience)
    tasks.quit(if ending.is_saved and is_sent and is_kept { 0 } else { 1 })
  })
}
