// Reads the store, and then keeps it up to date, on a thread of its own that no limit waits for.
import clock
import cores
import logging
import tasks
import ./alarms { Alarm }
import ./envelopes { Notice }
import ./kept { Kept }
import ./store_file

// How long the first choice waits for the store, and how long a save takes before it's logged.
pub const patience = 5s

// Without this, each receipt of a burst would have the whole store written again.
const pause = 100ms

pub fn keep_storing(folder: Path, started: MonotonicTime) {
  // A store that hasn't been read is left untouched.
  claim before store_file.load(loaded) { loaded == folder }
  claim before store_file.save(saved) { saved == folder and Kept.load called }

  // The memory gets just what the store holds, and is only told of a save that has succeeded.
  claim before Kept.load(loaded) { last store_file.load returned entries and loaded == entries }
  claim before Kept.mark_saved(saved) {
    last Kept.snapshot returned snapshot
      and saved == snapshot
      and last store_file.save(entries: written) returned _
      and written == snapshot.entries
  }

  var read_alarm = Alarm.new("read-store"), save_alarm = Alarm.new("save-store")
  while not try_to_load(folder, started, edit read_alarm) {
    _ = tasks.sleep(if clock.since(started) < patience { pause } else { 1s })
  }

  while not tasks.is_canceled() {
    Kept.forget_ended(Clock.now())
    if kept.wait_for_change(1s) {
      _ = tasks.sleep(if try_to_save(folder, edit save_alarm) { pause } else { 1s })
    }
  }
}

fn try_to_load(folder: Path, started: MonotonicTime, edit alarm: Alarm) -> Bool {
  time = max(patience - clock.since(started), 1s)
  entries = on_disk(time, edit alarm, () => store_file.load(folder)) catch e {
    if clock.since(started) >= patience { alarm.raise("{e}") }
    return false
  }

  alarm.clear()
  Kept.load(entries)
  true
}

fn try_to_save(folder: Path, edit alarm: Alarm) -> Bool {
  snapshot = Kept.snapshot()
  on_disk(patience, edit alarm, () => store_file.save(folder, snapshot.entries)) catch e {
    alarm.raise("{e}")
    return false
  }

  alarm.clear()
  for notice in Kept.mark_saved(snapshot, Clock.now()) { log_stored(notice) }
  true
}

// The call is never given up on, since a save that ended late could overwrite a newer one.
fn on_disk<R: Owned, E>(
  time: Duration,
  edit alarm: Alarm,
  call: concurrent fn() -> R fails E,
) -> R {
  alarms.logging_a_hang(time, edit alarm, () => cores.without_blocking(call))
}

fn log_stored(notice: Notice) {
  match notice {
    :envelope(envelope) => logging.info("kept", [("issue", "{envelope.issue}")])
    :cancellation(issue) => logging.info("canceled", [("issue", "{issue}")])
  }
}
