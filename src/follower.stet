// The loop that keeps the inverter at the limit that applies now.
import clock
import cores
import logging
import tasks
import ./acknowledging { Backlog, Unsent }
import ./alarms { Alarm }
import ./applying { Applier, Inverter }
import ./checking { Checker }
import ./choices { Choice }
import ./deciding { Decision, choose_now, time_to_next_second }
import ./drop_folder
import ./envelopes { Envelope, Watts }
import ./keeping
import ./kept { Kept, Memory }
import ./last_look { LastLook }
import ./log_queue { LineQueue, QueuedLog, Unwritten }
import ./outbox { Outbox }
import ./published { Latest, Published }
import ./publishing
import ./receipts
import ./repeating
import ./store_file { Store }

// How long the start, or a stop, waits for the drop folder to be read.
const reading_patience = 5s

// How long a stop keeps trying to write the last limit, and then how long it waits for the outbox
// and the store.
const stop_patience = 20s

// How long a stop waits for the log's last lines, once all else is done.
const log_patience = 1s

// Follows the envelopes in `drop` until the task is canceled, and then ends the program.
pub fn follow(
  drop: Path,
  store: Path?,
  fixed_limit: Watts,
  repeat: Duration?,
  started: MonotonicTime,
) -> never {
  // One of these sends only acknowledgements, and the other only receipts.
  claim never uses Outbox.send except [acknowledging.send_waiting, receipts.send_due]

  // No acknowledgement is sent until the inverter has taken its limit. That follows from the claims
  // of these two functions and of the backlog between them, which nothing else can get around.
  claim never uses Unsent.add except [Applier.apply]
  claim never uses Unsent.remove except [acknowledging.send_waiting]

  // In the same way, no receipt is sent until the store has taken its notice.
  claim never uses Store.save except [keeping.keep_storing]
  claim never uses Store.load except [keeping.keep_storing]
  claim never uses Kept.load except [keeping.keep_storing]
  claim never uses Kept.mark_saved except [keeping.keep_storing]
  claim never uses Kept.mark_sent except [receipts.send_due]

  // The backlog only repeats what was last added, until the applier withdraws it.
  claim never uses Unsent.repeat except [repeating.keep_repeating]
  claim never uses Unsent.withdraw except [Applier.apply, Applier.check]
  claim before repeating.keep_repeating(fallback, interval) {
    fallback == fixed_limit and some(interval) == repeat
  }

  // The limit comes from the site's fixed limit, its drop folder and its store.
  claim before keeping.keep_storing(folder) { some(folder) == store }
  claim never uses Kept.add except [publishing.keep_publishing]
  claim before keep_limit(fallback) { fallback == fixed_limit }
  claim before drop_folder.read_all(folder) { folder == drop }
  claim never uses Published.replace except [publishing.keep_publishing]
  claim never uses Published.finish except [publishing.keep_publishing]
  claim never uses Inverter except [keep_limit]

  // A call on a file blocks its thread for as long as it takes, so the drop folder, the log, the
  // acknowledgements, the receipts and the store each have their own. The program quits even
  // if they hang. Repeats have one too, so that they and the control file don't delay each other.
  with Published = Latest.new(),
      Kept = Memory.new(has_store: store is not none),
      LastLook = last_look.Request.new(),
      Unsent = Backlog.new(),
      Unwritten = LineQueue.new() {
    cores.each(if store is none { 5 } else { 7 }, thread => match thread {
      0 => with Log = QueuedLog {} { quit_when_sent(keep_limit(fixed_limit, started)) }
      1 => with Log = QueuedLog {} { publishing.keep_publishing(drop) }
      2 => with Log = QueuedLog {} { tasks.uncanceled(forever, acknowledging.keep_acknowledging) }
      3 => tasks.uncanceled(forever, log_queue.keep_writing)
      4 => if repeat is some(interval) { repeating.keep_repeating(fixed_limit, interval) }
      5 => with Log = QueuedLog {} { tasks.uncanceled(forever, receipts.keep_sending) }
      else => with Log = QueuedLog {} {
        folder = store else panic("only a store has this thread")
        tasks.uncanceled(forever, () => keeping.keep_storing(folder, started))
      }
    })
  }

  panic("the first thread ends the program")
}

fn quit_when_sent(ending: Ending) {
  // The outbox may be on a disk that's as slow as the control file's, with two writes to
  // acknowledge: one that was under way at the stop, and the stop's own.
  patience = stop_patience + ending.write_time * 2
  tasks.uncanceled(forever, () => {
    began = Clock.monotonic()
    is_sent = acknowledging.wait_until_sent(patience)
    is_kept = kept.wait_until_settled(patience - clock.since(began))
    log_queue.wait_until_written(log_patience)
    tasks.quit(if ending.is_saved and is_sent and is_kept { 0 } else { 1 })
  })
}

// Whether the last limit was written by the end of the stop, and how long a write takes.
data Ending { is_saved: Bool, write_time: Duration }

fn keep_limit(fixed_limit: Watts, started: MonotonicTime) -> Ending {
  // It never touches the drop folder, the outbox or the store, which may hang.
  claim never uses files except [Inverter]
  claim never uses Outbox

  // The only code that can raise a limit waits until the folder has been read.
  claim before follow_envelopes { published.wait_for_first returned true }

  // Only these write a limit, each with the site's fixed limit, and the stop has the last word.
  claim never uses Inverter except [await_first_reading, follow_envelopes, stop]
  claim before await_first_reading(_, _, fallback) { fallback == fixed_limit and stop never called }
  claim before follow_envelopes(_, _, fallback) { fallback == fixed_limit and stop never called }
  claim before stop(_, fallback) { fallback == fixed_limit }
  claim last stop returned is_saved and result.is_saved == is_saved

  var applier = Applier.new(), checker = Checker.new()
  if await_first_reading(edit applier, edit checker, fixed_limit, started) {
    follow_envelopes(edit applier, edit checker, fixed_limit)
  }

  logging.info("stopping")
  is_saved = tasks.uncanceled(forever, () => stop(edit applier, fixed_limit, started))
  Ending { is_saved, write_time: applier.write_time }
}

// Waits a while for the store, and then for the drop folder. Returns false if the task is canceled
// first. If the reading is late, an old limit is held to the fixed one meanwhile, and to
// what's kept.
fn await_first_reading(
  edit applier: Applier,
  edit checker: Checker,
  fixed_limit: Watts,
  started: MonotonicTime,
) -> Bool {
  claim result == published.wait_for_first returned true
  claim before choose_now(fallback) { fallback == fixed_limit }
  claim before Inverter.set_limit(limit) { only_lowers(limit, fixed_limit) }

  published.wait_for_store(keeping.first_choice_wait - clock.since(started))
  var alarm = Alarm.new("first-reading"), time = reading_patience - clock.since(started)
  var decision = choose_now(fixed_limit)
  while not published.wait_for_first(time) {
    checker.check_until_due(edit applier, decision, fixed_limit)
    if tasks.is_canceled() { return false }

    alarm.raise("it hasn't ended after {reading_patience}")
    decision = choose_now(fixed_limit)
    choice = choices.capped(decision.choice, fixed_limit)
    if applier.needs_lowering(choice.limit()) {
      _ = tasks.uncanceled(forever, () => applier.lower_to(choice))
    }

    time = time_to_next_second(Clock.now())
  }

  alarm.clear()
  true
}

// Whether this limit is no more than the fixed one, or than any that has just been read back.
spec fn only_lowers(limit: Watts, fixed_limit: Watts) -> Bool {
  limit <= fixed_limit
    and last Inverter.read_limit returned answer
    and if answer is :exactly(found) | :roughly(found) { limit <= found }
}

// Keeps the inverter at the limit that applies now, until the task is canceled.
fn follow_envelopes(edit applier: Applier, edit checker: Checker, fixed_limit: Watts) {
  // Each choice is made with the site's fixed limit.
  claim before choose_now(fallback) { fallback == fixed_limit }

  // No limit is ever written but the one that's wanted then, not even the fixed limit.
  claim before Inverter.set_limit(limit) { is_wanted(limit) }

  // It never waits without having applied the latest choice, or again without a check in between.
  claim never uses published.wait_for_change except [wait_for_next_turn, Checker.check_until_due]
  claim before wait_for_next_turn {
    is_checked = after wait_for_next_turn returned _ { Inverter.read_limit called }
    is_applied = after Inverter.read_limit returned _ { Applier.apply called }
    is_checked
      and is_applied
      and last Applier.apply(_, choice) returned _
      and is_wanted(choice.limit())
  }

  var superseded = Set<Envelope>()
  loop {
    // A stop that came during the check mustn't have what it finds raised.
    if tasks.is_canceled() { return }

    decision = choose_now(fixed_limit)

    // A stop doesn't interrupt this, so that a limit isn't left without its acknowledgement.
    tasks.uncanceled(forever, () => applier.apply(decision.choice))
    superseded = log_superseded(decision, superseded)
    wait_for_next_turn(decision)
    checker.check_until_due(edit applier, decision, fixed_limit)
  }
}

fn wait_for_next_turn(decision: Decision) {
  published.wait_for_change(decision.known, time_to_next_second(decision.made_at))
}

// Whether this is the limit of the latest choice. Every wait makes the choices before it stale.
spec fn is_wanted(limit: Watts) -> Bool {
  is_fresh = (after wait_for_next_turn returned _ { choose_now called })
    and after Checker.check_until_due returned _ { choose_now called }
  is_fresh and last choose_now returned decision and limit == decision.choice.limit()
}

// Leaves the lowest of the chosen limit, the fixed one and the inverter's own. It does so at once,
// and again when the folder has been read afresh and the store has been read. Returns false if that
// couldn't be written.
fn stop(edit applier: Applier, fixed_limit: Watts, started: MonotonicTime) -> Bool {
  // Each choice is made with the site's fixed limit.
  claim before choose_now(fallback) { fallback == fixed_limit }

  // It asks only for such a choice, the fixed limit or, after a failure, 0. It raises no limit.
  claim never uses Inverter.set_limit except [Applier.lower_to]
  claim before Applier.lower_to(_, choice) {
    (any choose_now returned made { made.choice == choice })
      or choice == :fixed(fixed_limit)
      or (choice == :fixed(0) and Alarm.raise called)
  }

  claim before Inverter.set_limit(limit) { only_lowers(limit, fixed_limit) }

  // It reports success only if it has left no more than the fixed limit, its last choice, and each
  // one that it made with both the folder and the store read.
  claim result or Inverter.set_limit called
  claim if result {
    applier.held is :limit(left)
      and left <= fixed_limit
      and (last choose_now returned latest and left <= latest.choice.limit())
      and every choose_now returned made {
        if made.known.is_complete() { left <= made.choice.limit() }
      }
  }

  // Unless it logs a failure, its last choice is made with the store read, and after its own
  // reading has been published.
  claim Alarm.raise called or (last choose_now returned latest and not latest.known.lacks_store)
  claim {
    is_fresh = after Published.is_final returned true { choose_now called }
    Alarm.raise called or (last Published.is_final returned true and is_fresh)
  }

  began = Clock.monotonic()
  var wanted: Choice? = none, alarm = Alarm.new("last-reading")
  loop {
    invariant if wanted is some(choice) {
      choice.limit() <= fixed_limit and every choose_now returned made {
        if made.known.is_complete() { choice.limit() <= made.choice.limit() }
      }
    } else {
      every choose_now returned made { not made.known.is_complete() }
    }

    is_final = Published.is_final()
    is_time_up = clock.since(began) >= reading_patience
    checking.check_at_stop(edit applier)
    Decision { choice: current, known, .. } = choose_now(fixed_limit)
    is_read = is_final and known.is_complete()
    is_late = is_time_up and not is_read
    if is_late {
      alarm.raise(
        if is_final { "the store is unread" } else { "it hasn't ended after {reading_patience}" }
      )
    }

    // Until the store has had its time, a file may be one that it knows to be canceled.
    is_early =
      known.lacks_store and not is_late and clock.since(started) < keeping.first_choice_wait
    choice = if is_early { :fixed(fixed_limit) } else { choices.capped(current, fixed_limit) }
    if known.is_complete() or applier.needs_lowering(choice.limit()) {
      wanted = choices.lower(wanted, choice)
    } else if is_late and applier.held is :unread | :in_doubt(_) {
      // With nothing to go by, only 0 is sure to raise nothing and to be within the fixed limit.
      wanted = :fixed(0)
    }

    is_saved = if wanted is some(lowest) { applier.lower_to(lowest) } else { true }
    if not is_read and not is_late {
      published.wait_for_final(min(reading_patience - clock.since(began), 1s))
    } else if is_saved or clock.since(began) >= stop_patience {
      return is_saved
    } else {
      _ = tasks.sleep(1s)
    }
  }
}

// Logs the envelopes that cover now and have lost to the choice, and returns them all.
fn log_superseded(decision: Decision, already_logged: Set<Envelope>) -> Set<Envelope> {
  var superseded = Set<Envelope>()
  :envelope(chosen) = decision.choice else return superseded
  for envelope in decision.known.envelopes {
    if envelope == chosen or not choices.covers(envelope, decision.made_at) { continue }
    if not superseded.has(envelope) and not already_logged.has(envelope) {
      logging.info("superseded", [("issue", "{envelope.issue}"), ("by", "{chosen.issue}")])
    }

    superseded.add(envelope)
  }

  superseded
}
