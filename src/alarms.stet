// Work that fails is tried again every second, which mustn't fill the log.
import clock
import logging
import tasks

// Logs when one kind of work starts to fail, when the reason changes, and when it works again.
pub type Alarm { work: LogLine, reason: LogLine? = none }

pub fn Alarm.new(take work: LogLine) -> Alarm { Alarm { work } }

pub fn Alarm.raise(edit self, reason: LogLine) {
  if @reason is some(logged) and logged == reason { return }
  logging.error("failing", [("work", @work), ("reason", reason)])
  @reason = reason
}

pub fn Alarm.clear(edit self) {
  if @reason.take() is not none { logging.info("recovered", [("work", @work)]) }
}

// Raises the alarm if the call takes longer than `time`, and waits for it all the same.
pub fn logging_a_hang<R: Owned, E>(
  time: Duration,
  edit alarm: Alarm,
  call: fn() -> R fails E,
) -> R {
  began = Clock.monotonic()
  answer = tasks.cancel_when_with(edit alarm, call, lent => {
    if tasks.sleep(time) is :woke {
      lent.raise("no answer")
      _ = tasks.sleep(forever)
    }
  })

  // Some calls on a file block the whole thread, and then the sleep can't end in time.
  if clock.since(began) > time { alarm.raise("no answer") }
  answer
}
