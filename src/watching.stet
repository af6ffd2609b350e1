// Keeps an up-to-date list of the envelopes in the drop folder.
import logging
import tasks
import ./alarms { Alarm }
import ./drop_folder { Contents, Rejected }
import ./envelopes { Envelope }

pub type Watcher { folder: Path, contents: Contents = Contents {}, read_alarm: Alarm }

pub fn Watcher.start(folder: Path) -> Watcher {
  var watcher = Watcher { folder, read_alarm: Alarm.new("read-drop-folder") }
  watcher.read_folder()
  watcher
}

pub fn Watcher.envelopes(self) -> [Envelope] { @contents.envelopes }

// Waits for `time`, and reads the folder again.
pub fn Watcher.wait(edit self, time: Duration) {
  _ = tasks.sleep(time)
  @read_folder()
}

fn Watcher.read_folder(edit self) {
  contents = @read_once()
  if tasks.is_canceled() { return }
  log_rejected(contents.rejected, @contents.rejected)
  @contents = contents
}

// A folder that can't be read offers no envelopes, so the fixed limit applies.
fn Watcher.read_once(edit self) -> Contents {
  contents = drop_folder.read_all(@folder) catch e {
    if not tasks.is_canceled() { @read_alarm.raise(e.text()) }
    return Contents { needs_retry: true }
  }

  @read_alarm.clear()
  contents
}

fn log_rejected(rejected: [Rejected], already_logged: [Rejected]) {
  logged = Map.of(already_logged, earlier => (earlier.file, earlier))
  for rejection in rejected {
    if logged.get(rejection.file) is some(earlier) and earlier == rejection { continue }
    issue: LogLine = if rejection.issue is some(number) { "{number}" } else { "unknown" }
    logging.warn("rejected", [
      ("issue", issue),
      ("file", "{rejection.file}"),
      ("reason", rejection.reason),
    ])
  }
}
