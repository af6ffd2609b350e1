// Work that fails is tried again every second, which mustn't fill the log.
import logging

// Logs when one kind of work starts to fail, when the reason changes, and when it works again.
pub type Alarm { work: LogLine, reason: LogLine? = none }

pub fn Alarm.new(take work: LogLine) -> Alarm { Alarm { work } }

pub fn Alarm.raise(edit self, reason: LogLine) {
  if @reason is some(logged) and logged == reason { return }
  logging.error("failing", [("work", @work), ("reason", reason)])
  @reason = reason
}

pub fn Alarm.clear(edit self) {
  if @reason.take() is not none { logging.info("recovered", [("work", @work)]) }
}
