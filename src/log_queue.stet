// Holds the log's lines for a thread of their own, since standard error blocks when it's full.
import logging
import system
import tasks

// Lines are only dropped once the log's reader has kept one line waiting for this long. Until then
// the queue may grow past its size, as when a reading rejects thousands of files at once.
const stall_time = 2s
const stalled_queue_size = 10_000

const changed = tasks.Notify.new()

pub locked port Unwritten = LineQueue { add, next, is_idle, is_stalled }

type Entry = line(LogLine) | dropped(count: Int)

pub type LineQueue {
  lines: Deque<LogLine> = Deque(),
  dropped: Int = 0,
  writing_since: MonotonicTime? = none,
}

pub fn LineQueue.new() -> LineQueue { LineQueue {} }

// The oldest lines are dropped, so their count is the first thing that the reader gets next.
fn LineQueue.add(edit self, take line: LogLine, now: MonotonicTime) {
  // Each line is kept or counted, and none is dropped unless the reader has stalled.
  claim @lines.size + @dropped == (old @lines).size + old @dropped + 1
  claim @dropped == old @dropped or (@writing_since is some(began) and now - began >= stall_time)

  @lines.push_back(line)
  while @is_stalled(now) and @lines.size > stalled_queue_size {
    @lines.pop_front()
    @dropped += 1
  }

  changed.wake_all()
}

// Returns what to write next. The writer calls this as soon as it has written the last one.
fn LineQueue.next(edit self, now: MonotonicTime) -> Entry? {
  // What leaves the queue is written or counted, and the wait for the reader starts afresh.
  claim @writing_since == if result is none { none } else { some(now) }
  claim (old @lines).size + old @dropped
    == @lines.size + @dropped + match result {
      some(:line(_)) => 1
      some(:dropped(count)) => count
      none => 0
    }

  @writing_since = now
  if @dropped > 0 { return :dropped(replace(edit @dropped, 0)) }
  if @lines.pop_front() is some(line) { return :line(line) }

  @writing_since = none
  changed.wake_all()
  none
}

fn LineQueue.is_idle(self) -> Bool { @lines.is_empty() and @writing_since is none }

fn LineQueue.is_stalled(self, now: MonotonicTime) -> Bool {
  @writing_since is some(began) and now - began >= stall_time
}

// A log that never waits. Each line has the time at which it was logged.
pub data QueuedLog {}

pub QueuedLog is Log {
  fn is_enabled(self, level: system.LogLevel) -> Bool { level is not :debug }
  fn line(self, line: LogLine) { @record(logging.wrap_plain_line(line)) }

  fn record(self, record: system.LogRecord) {
    if logging.to_json(record, :info) is some(line) { Unwritten.add(line, Clock.monotonic()) }
  }
}

// Writes each line as it comes, to the log that's provided here.
pub fn keep_writing() {
  while changed.wait_until(test: () => not Unwritten.is_idle()) {
    while Unwritten.next(Clock.monotonic()) is some(entry) {
      match entry {
        :line(line) => Log.line(line)
        :dropped(count) => with Log = logging.JsonLogger.new() {
          logging.warn("dropped", [("count", "{count}")])
        }
      }
    }
  }
}

// Waits for the last lines to be written, but not for a reader that has stalled.
pub fn wait_until_written(time: Duration) {
  if not Unwritten.is_stalled(Clock.monotonic()) {
    _ = changed.wait_until(time, () => Unwritten.is_idle())
  }
}
