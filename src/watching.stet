// Keeps an up-to-date list of the envelopes and cancellations in the drop folder.
import clock
import file_watch { TreeWatch }
import logging
import tasks
import ./alarms { Alarm }
import ./drop_folder { Contents, Rejected }
import ./envelopes { Notice }

// A reading of the folder is trusted once this long has passed with no change.
const settle_time = 50ms

// A folder that never stops changing mustn't hold up the limit, so it gets only this many readings.
const max_readings = 4

// Linux reports nothing when a disk is mounted on the folder, a link to it is repointed, or another
// machine writes to it. So the watch and the list are made afresh this often.
const restart_interval = 1m

pub type Watcher {
  folder: Path,
  // While this is none, each wait ends by reading the folder and trying to watch it again.
  watch: TreeWatch? = none,
  restarted_at: MonotonicTime,
  contents: Contents = Contents {},
  // What was found once and then missed, during the latest look at the folder. A store keeps it.
  pub readonly passed: List<Notice> = [],
  read_alarm: Alarm,
  watch_alarm: Alarm,
}

pub fn Watcher.start(folder: Path) -> Watcher {
  claim result.contents.offers.is_empty() or result.is_freshly_read()

  var watcher = Watcher {
    folder,
    restarted_at: Clock.monotonic(),
    read_alarm: Alarm.new("read-drop-folder"),
    watch_alarm: Alarm.new("watch-drop-folder"),
  }

  watcher.restart()
  watcher
}

pub fn Watcher.notices(self) -> List<Notice> {
  claim every offer in @contents.offers { result.has(offer.notice) }
  claim every notice in result { @contents.offers.any(offer => offer.notice == notice) }

  @contents.offers.map(offer => offer.notice)
}

// Waits until the folder changes or `time` has passed, and brings the notices up to date.
pub fn Watcher.wait(edit self, time: Duration) {
  claim @contents.offers == old @contents.offers or @is_freshly_read()

  is_stale = clock.since(@restarted_at) >= restart_interval
  has_changed = not is_stale and @sees_change(time)
  if tasks.is_canceled() { return }

  // A stop doesn't interrupt a reading, which may be about to find a new envelope.
  tasks.uncanceled(forever, () => {
    if is_stale or @watch is none {
      @restart()
    } else if has_changed or @contents.needs_retry {
      @read_folder()
    }
  })
}

// Reads the folder whether or not a change was reported. Returns false if part of it couldn't be
// read, for a reason that may pass.
pub fn Watcher.read_at_stop(edit self) -> Bool {
  claim Watcher.read_once called
  claim @contents.offers == old @contents.offers or @is_freshly_read()

  @read_folder()
  @contents.unreadable.is_empty() or not @contents.needs_retry
}

// Whether it offers every notice that the latest reading found, and none that no reading found.
// Unless another reading is due, they're exactly the latest one's.
spec fn Watcher.is_freshly_read(self) -> Bool {
  last Watcher.read_once returned latest
    and (@contents.needs_retry or @contents.offers == latest.offers)
    and (every offer in latest.offers { @contents.offers.has(offer) })
    and every offer in @contents.offers {
      any Watcher.read_once returned reading { reading.offers.has(offer) }
    }
}

// The watch begins before the reading, so that no file can arrive unseen between the two.
fn Watcher.restart(edit self) {
  @restarted_at = Clock.monotonic()
  @watch = none
  {
    @watch = file_watch.watch_tree(@folder, [])
    @watch_alarm.clear()
  } catch e {
    if not tasks.is_canceled() { @watch_alarm.raise(e.text()) }
  }

  @read_folder()
}

// Any change leads to reading the whole folder, so lost events and moved subfolders need no special
// care. A watch that fails or ends counts as a change.
fn Watcher.sees_change(edit self, time: Duration) -> Bool {
  edit watch = @watch else {
    _ = tasks.sleep(time)
    return false
  }

  changes = tasks.limit_waits(time, () => watch.next()) catch _ {
    @watch = none
    return true
  }

  changes is not none
}

// A reading can miss a file that's being renamed or rewritten at that moment, and the limit would
// then jump for an instant. So it's repeated if the folder changed meanwhile, or just afterward.
// Some changes aren't reported, so it also takes two readings in a row to drop an envelope.
fn Watcher.read_folder(edit self) {
  var found_before = copy @contents.offers
  var contents = @read_once(), readings = 1
  @passed = []
  loop {
    found = Set.of(contents.offers.map(offer => offer.notice))
    missed = found_before.filter(offer => not found.has(offer.notice))
    if not @sees_change(settle_time) and missed.is_empty() { break }
    if readings >= max_readings {
      contents.offers.append(missed)
      contents.needs_retry = true
      break
    }

    @passed.append(missed.map(offer => offer.notice))
    _ = tasks.sleep(settle_time)  // Without a pause, a long download would take a whole core.
    found_before = take contents.offers
    contents = @read_once()
    readings += 1
  }

  if tasks.is_canceled() { return }
  log_rejected(contents.rejected, @contents.rejected)
  @contents = contents
}

// A file that can't be read keeps the envelope that it had, or a disk error could lift the limit.
fn Watcher.read_once(edit self) -> Contents {
  claim drop_folder.read_all.calls.size == 1
  claim every drop_folder.read_all returned found {
    result.offers == found.offers + (old @contents.offers).filter(had => found.hides(had.file))
  }

  claim every drop_folder.read_all failed e {
    result.needs_retry
      and if e.reason is :missing { result.offers.is_empty() }
      and if e.reason is :other | :denied | :busy { result.offers == old @contents.offers }
  }

  var contents = {
    found = drop_folder.read_all(@folder)
    @read_alarm.clear()
    found
  } catch e {
    if not tasks.is_canceled() { @read_alarm.raise(e.text()) }
    Contents.after_failure(e.reason)
  }

  kept = @contents.offers.filter(had => contents.hides(had.file))
  contents.offers.append(kept)
  contents
}

fn log_rejected(rejected: [Rejected], already_logged: [Rejected]) {
  logged = Map.of(already_logged, earlier => (earlier.file, earlier))
  for rejection in rejected {
    if logged.get(rejection.file) is some(earlier) and earlier == rejection { continue }
    issue: LogLine = if rejection.issue is some(number) { "{number}" } else { "unknown" }
    logging.warn("rejected", [
      ("issue", issue),
      ("file", "{rejection.file}"),
      ("reason", rejection.reason),
    ])
  }
}
