// Reads the store, and then keeps it up to date, on a thread of its own that no limit waits for.
import clock
import logging
import tasks
import ./alarms { Alarm }
import ./envelopes { Notice }
import ./kept { Entry, Kept }
import ./last_look { LastLook }
import ./store_file { Occupant, Store }

// How long after the start the first choice stops waiting for the store, and logs it as unread.
pub const first_choice_wait = 5s

// A look or a save that takes longer than this is logged.
const hang_time = 5s

// Without this, each receipt of a burst would have the whole store written again.
const pause = 100ms

// How long a store that turns up may take to read before the limit is held to the fixed one.
const late_patience = 500ms

pub fn keep_storing(folder: Path, started: MonotonicTime) {
  // A save only replaces a store that's been read, and all that's been read has been taken in.
  claim before Store.load(store) { store.folder == folder }
  claim before Store.save(store) {
    is_taken_in = after Store.load returned _ { Kept.load called }
    store.folder == folder and Kept.load called and is_taken_in
  }

  // The memory gets just what the store holds, and is only told of a save that has succeeded.
  claim before Kept.load(loaded) { last Store.load returned entries and loaded == entries }
  claim before Kept.mark_saved(saved) {
    last Kept.snapshot returned snapshot
      and saved == snapshot
      and last Store.save(entries: written) returned _
      and written == snapshot.entries
  }

  var store = Store.new(folder), alarm = Alarm.new("save-store")
  Kept.load(wait_until_loaded(edit store, started))
  while not tasks.is_canceled() {
    Kept.forget_ended(Clock.now())
    tasks.cancel_when(() => kept.wait_for_unsaved(1s), last_look.wait_until_wanted)

    // A look that began before the stop asked for one doesn't count as that.
    is_last_look = LastLook.is_wanted()
    occupant = try_to_look(edit store, edit alarm)
    if occupant is some(:another_store) { Kept.load(load_late_store(edit store, started)) }
    if is_last_look { LastLook.mark_done() }

    if occupant is none {
      _ = tasks.sleep(1s)
    } else if Kept.is_changed() {
      _ = tasks.sleep(if try_to_save(edit store, edit alarm) { pause } else { 1s })
    } else {
      alarm.clear()
    }
  }
}

fn wait_until_loaded(edit store: Store, started: MonotonicTime) -> List<Entry> {
  var alarm = Alarm.new("read-store")
  loop {
    time = max(first_choice_wait - clock.since(started), 1s)
    entries = alarms.logging_a_hang(time, edit alarm, () => store.load()) catch e {
      is_late = clock.since(started) >= first_choice_wait
      if is_late { alarm.raise("{e}") }
      _ = tasks.sleep(if is_late { 1s } else { pause })
      continue
    }

    alarm.clear()
    return entries
  }
}

// Returns none if the store couldn't be looked up.
fn try_to_look(edit store: Store, edit alarm: Alarm) -> Occupant? {
  some(alarms.logging_a_hang(hang_time, edit alarm, () => store.look())) catch e {
    alarm.raise("{e}")
    none
  }
}

// Reads a store that has turned up, which counts as unread meanwhile if that takes long.
fn load_late_store(edit store: Store, started: MonotonicTime) -> List<Entry> {
  tasks.cancel_when(
    () => wait_until_loaded(edit store, started),
    () => {
      if tasks.sleep(late_patience) is :woke {
        Kept.mark_unread()
        _ = tasks.sleep(forever)
      }
    },
  )
}

// A save is never given up on, since one that ended late could overwrite a newer one.
fn try_to_save(edit store: Store, edit alarm: Alarm) -> Bool {
  snapshot = Kept.snapshot()
  alarms.logging_a_hang(hang_time, edit alarm, () => store.save(snapshot.entries)) catch e {
    alarm.raise("{e}")
    return false
  }

  alarm.clear()
  for notice in Kept.mark_saved(snapshot, Clock.now()) { log_stored(notice) }
  true
}

fn log_stored(notice: Notice) {
  match notice {
    :envelope(envelope) => logging.info("kept", [("issue", "{envelope.issue}")])
    :cancellation(issue) => logging.info("canceled", [("issue", "{issue}")])
  }
}
