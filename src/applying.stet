// Puts a chosen limit into force: first at the inverter, and only then in an acknowledgement.
import logging
import ./alarms { Alarm }
import ./choices { Choice }
import ./envelopes { Watts }

pub data Acknowledgement { choice: Choice, applied_at: Moment }

pub port Inverter {
  set_limit(limit: Watts) keeps within 10s -> done | failed(LogLine)
}

// Sending the same acknowledgement again is harmless.
pub port Outbox {
  send(acknowledgement: Acknowledgement) keeps within 10s -> done | failed(LogLine)
}

pub type Applier {
  // This is none while we don't know what the inverter has: at the start, and after a failed write,
  // which may have taken effect.
  pub readonly in_force: Choice? = none,
  // A broken outbox mustn't hold up new limits, so their acknowledgements wait here, oldest first.
  unsent: List<Acknowledgement> = [],
  inverter_alarm: Alarm,
  outbox_alarm: Alarm,
}

pub fn Applier.new() -> Applier {
  Applier { inverter_alarm: Alarm.new("set-limit"), outbox_alarm: Alarm.new("acknowledge") }
}

// Does whatever is still needed for `choice` to be in force and acknowledged. What fails is logged,
// and tried again by the next call.
pub fn Applier.apply(edit self, choice: Choice) {
  // A change is written, and nothing else is.
  claim Inverter.set_limit.calls.size == if (old @in_force) == some(choice) { 0 } else { 1 }

  // An acknowledgement is only made for a write that has just succeeded. An earlier write of the
  // same number won't do, since the inverter may have had another limit in between.
  claim before Outbox.send(sent) { (old @unsent).has(sent) or is_just_written(sent, choice) }
  claim every waiting in @unsent {
    (old @unsent).has(waiting) or is_just_written(waiting, choice)
  }

  // Each such write gets one, and it's kept until the outbox has taken it.
  claim after Inverter.set_limit returned :done {
    @unsent.any(waiting => waiting.choice == choice)
      or any Outbox.send(sent) returned :done { sent.choice == choice }
  }

  claim every waiting in old @unsent { @unsent.has(waiting) or Outbox.send(waiting) returned :done }

  if @in_force != some(choice) { @set_limit(choice) }
  @send_acknowledgements()
}

spec fn is_just_written(acknowledgement: Acknowledgement, choice: Choice) -> Bool {
  acknowledgement.choice == choice and Inverter.set_limit(choice.limit()) returned :done
}

// Whether the latest `apply` left nothing to try again.
pub fn Applier.is_done(self) -> Bool { @in_force is not none and @unsent.is_empty() }

fn Applier.set_limit(edit self, choice: Choice) {
  @in_force = none
  match Inverter.set_limit(choice.limit()) {
    :done => {}
    :failed(reason) => return @inverter_alarm.raise(reason)
    :timed_out | :canceled | :malformed | :cut_short(_) => return @inverter_alarm.raise("no answer")
  }

  @inverter_alarm.clear()
  @in_force = choice
  @unsent.push(Acknowledgement { choice, applied_at: Clock.now() })
  log_change(choice)
}

fn Applier.send_acknowledgements(edit self) {
  while @unsent.first() is some(oldest) {
    match Outbox.send(oldest) {
      :done => {}
      :failed(reason) => return @outbox_alarm.raise(reason)
      :timed_out | :canceled | :malformed | :cut_short(_) => return @outbox_alarm.raise("no answer")
    }

    @outbox_alarm.clear()
    _ = @unsent.remove(0)
  }
}

fn log_change(choice: Choice) {
  match choice {
    :fixed(limit) => logging.info("fallback", [("limit", "{limit}")])
    :envelope(envelope) => logging.info("applied", [
      ("issue", "{envelope.issue}"),
      ("limit", "{envelope.limit}"),
      ("until", "{envelope.until}"),
    ])
  }
}
