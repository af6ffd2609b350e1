// Puts a chosen limit into force: first at the inverter, and only then in an acknowledgement.
import logging
import ./acknowledging { Acknowledgement, Unsent }
import ./alarms { Alarm }
import ./choices { Choice }
import ./envelopes { Watts }

pub port Inverter {
  set_limit(limit: Watts) keeps within 10s -> done | failed(LogLine)
}

pub type Applier {
  // This is none while we don't know what the inverter has: at the start, and after a failed write,
  // which may have taken effect.
  pub readonly in_force: Choice? = none,
  alarm: Alarm,
}

pub fn Applier.new() -> Applier { Applier { alarm: Alarm.new("set-limit") } }

// Writes `choice` unless it's in force already, and then has it acknowledged. A write that fails is
// logged, and tried again by the next call.
pub fn Applier.apply(edit self, choice: Choice) {
  // A change is written, and nothing else is.
  claim Inverter.set_limit.calls.size == if (old @in_force) == some(choice) { 0 } else { 1 }

  // An acknowledgement is only made for a write that has just succeeded. An earlier write of the
  // same number won't do, since the inverter may have had another limit in between.
  claim before Unsent.add(made) {
    made.choice == choice and Inverter.set_limit(choice.limit()) returned :done
  }

  // Its time is read from the clock after that write has ended.
  claim before Unsent.add(made) {
    is_later = after Inverter.set_limit returned _ { stamp called }
    is_later and last stamp returned stamped and made == stamped
  }

  // Each such write gets one.
  claim after Inverter.set_limit returned :done { Unsent.add called }
  claim Unsent.add.calls.size <= 1

  if @in_force == some(choice) { return }

  @in_force = none
  match Inverter.set_limit(choice.limit()) {
    :done => {}
    :failed(reason) => return @alarm.raise(reason)
    :timed_out | :canceled | :malformed | :cut_short(_) => return @alarm.raise("no answer")
  }

  @alarm.clear()
  @in_force = choice
  Unsent.add(stamp(choice))
  log_change(choice)
}

fn stamp(choice: Choice) -> Acknowledgement {
  claim last Clock.now returned now and result.applied_at == now

  Acknowledgement { choice, applied_at: Clock.now() }
}

fn log_change(choice: Choice) {
  match choice {
    :fixed(limit) => logging.info("fallback", [("limit", "{limit}")])
    :envelope(envelope) => logging.info("applied", [
      ("issue", "{envelope.issue}"),
      ("limit", "{envelope.limit}"),
      ("until", "{envelope.until}"),
    ])
  }
}
