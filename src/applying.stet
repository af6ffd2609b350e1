// Puts a chosen limit into force: first at the inverter, and only then in an acknowledgement.
import clock
import logging
import tasks
import ./acknowledging { Unsent }
import ./alarms { Alarm }
import ./choices { Choice }
import ./envelopes { Watts }
import ./outbox { Acknowledgement }

// A write that takes longer than this is logged.
const write_patience = 10s

pub port Inverter {
  // This has no time limit. A slow disk would never get a limit, and a write that was given up on
  // could land on top of a newer one.
  set_limit(limit: Watts) keeps within forever -> done | failed(LogLine)

  // `roughly` is a limit that isn't written as `set_limit` writes it, such as one with no newline.
  read_limit() readonly within 1m -> exactly(Watts) | roughly(Watts) | no_limit | failed(LogLine)
}

// What the control file held when it was last read or written.
pub type Held =
  | unread
  | limit(Watts)
  | no_limit
  | in_doubt(tried: Watts)  // A write of this limit failed, but may have taken effect.

// What has become of the latest of the follower's own writes that succeeded.
pub type OwnLimit =
  | untried
  | unwritten  // Every write has failed.
  | in_force(Choice)
  | overwritten(Choice)  // A check has since found something else.
  | displaced(Choice)    // The write of another choice has since begun.

pub fn OwnLimit.choice(self) -> Choice? {
  match self {
    :untried | :unwritten => none
    :in_force(choice) | :overwritten(choice) | :displaced(choice) => choice
  }
}

fn OwnLimit.during_write(self) -> OwnLimit {
  match self {
    :untried => :unwritten
    :in_force(choice) => :displaced(choice)
    :unwritten | :overwritten(_) | :displaced(_) => self
  }
}

pub type Applier {
  pub readonly held: Held = :unread,
  pub readonly own: OwnLimit = :untried,
  // How long the latest write that succeeded took.
  pub readonly write_time: Duration = 0s,
  write_alarm: Alarm,
  check_alarm: Alarm,
}
  claim if @own is :in_force(choice) {
    @own.choice() == some(choice) and @held == :limit(choice.limit())
  }

pub fn Applier.new() -> Applier {
  Applier { write_alarm: Alarm.new("set-limit"), check_alarm: Alarm.new("check-limit") }
}

// How a read of the control file ended. An error is an answer too.
pub type ReadEnding = answered | timed_out | canceled

// Reads the inverter's limit back, so that the next `apply` undoes any outside change.
pub fn Applier.check(edit self, time_allowed: Duration) -> ReadEnding {
  claim Inverter.read_limit.calls.size == 1 and Inverter.set_limit never called
  claim @own.choice() == (old @own).choice()

  // A limit stays in force if it's found there, or if nothing could be read, and only then.
  claim every Inverter.read_limit returned answer {
    match answer {
      :exactly(found) => @held == :limit(found)
        and if old @held == :limit(found) { @own == old @own } else { @own is not :in_force(_) }
      :roughly(found) => @held == :limit(found) and @own is not :in_force(_)
      :no_limit => @held is :no_limit and @own is not :in_force(_)
      else => @held == old @held and @own == old @own
    }
  }

  // A limit that's no longer in force can't be repeated.
  claim (Unsent.withdraw called) == (@own != old @own)

  answer = tasks.limit_waits(time_allowed, () => Inverter.read_limit())
  held: Held = match answer {
    :exactly(found) | :roughly(found) => :limit(found)
    :no_limit => :no_limit
    :failed(reason) => {
      @check_alarm.raise(reason)
      return :answered
    }
    :timed_out | :canceled | :malformed | :cut_short(_) => {
      if tasks.is_canceled() { return :canceled }
      @check_alarm.raise("no answer")
      return :timed_out
    }
  }

  @check_alarm.clear()
  if @own is :in_force(choice) and not (answer is :exactly(found) and found == choice.limit()) {
    Unsent.withdraw()
    @own = :overwritten(choice)
  }

  @held = held
  :answered
}

// Writes `choice` unless it's in force already, and then has it acknowledged. A write that fails is
// logged, and tried again by the next call.
pub fn Applier.apply(edit self, choice: Choice) {
  // A change is written, and nothing else is.
  claim Inverter.set_limit.calls.size == if (old @own) == :in_force(choice) { 0 } else { 1 }

  // An acknowledgement is only made for a write that has just succeeded. An earlier write of the
  // same number won't do, since the inverter may have had another limit in between.
  claim before Unsent.add(made) {
    made.choice == choice and Inverter.set_limit(choice.limit()) returned :done
  }

  // Its time is read from the clock after that write has ended.
  claim before Unsent.add(made) {
    is_later = after Inverter.set_limit returned _ { stamp called }
    is_later and last stamp returned stamped and made == stamped
  }

  // The earlier limit can't be repeated once a write has begun, whatever comes of it.
  claim before Inverter.set_limit { Unsent.withdraw returned _ }
  claim before Unsent.withdraw {
    Inverter.set_limit never called and (old @own) != :in_force(choice)
  }

  // Each such write gets one.
  claim after Inverter.set_limit returned :done { Unsent.add called }
  claim Unsent.add.calls.size <= 1

  // A limit counts as held only once its write has succeeded.
  claim if (old @own) == :in_force(choice) or Inverter.set_limit(choice.limit()) returned :done {
    @own == :in_force(choice)
  } else {
    @own is not :in_force(_)
      and @own.choice() == (old @own).choice()
      and @held == :in_doubt(choice.limit())
  }

  if @own == :in_force(choice) { return }

  Unsent.withdraw()
  @own = @own.during_write()
  @held = :in_doubt(choice.limit())
  began = Clock.monotonic()
  answer = alarms.logging_a_hang(
    write_patience,
    edit @write_alarm,
    () => Inverter.set_limit(choice.limit()),
  )

  match answer {
    :done => @write_time = clock.since(began)
    :failed(reason) => return @write_alarm.raise(reason)
    :timed_out | :canceled | :malformed => return @write_alarm.raise("no answer")
  }

  is_restored = @own == :overwritten(choice)
  @write_alarm.clear()
  @own = :in_force(choice)
  @held = :limit(choice.limit())
  Unsent.add(stamp(choice), Clock.monotonic())
  if is_restored { log_restored(choice) } else { log_change(choice) }
}

// Like `apply`, but it never raises the limit. Returns false if that may still be above `choice`.
pub fn Applier.lower_to(edit self, choice: Choice) -> Bool {
  // What it writes is no higher than the limit that was last found there, or last written.
  claim before Inverter.set_limit(limit) {
    limit <= choice.limit()
      and (if old @held is :limit(found) { limit <= found })
      and if (old @own).choice() is some(earlier) { limit <= earlier.limit() }
  }

  // It makes up no limit, and only gives up after a write has failed.
  claim before Applier.apply(_, applied) {
    applied == choice or (old @own).choice() == some(applied)
  }

  claim result == (@held is :limit(left) and left <= choice.limit())
  claim result or Inverter.set_limit called

  if @held is :limit(found) and found < choice.limit() { return true }

  @apply(choices.lower(@own.choice(), choice))
  @own is :in_force(_)
}

// Whether this limit is no more than the fixed one, or than any that has just been read back.
pub spec fn only_lowers(limit: Watts, fixed_limit: Watts) -> Bool {
  limit <= fixed_limit
    and last Inverter.read_limit returned answer
    and if answer is :exactly(found) | :roughly(found) { limit <= found }
}

// Whether `limit` is due while some envelopes aren't known. It could lift a lower limit, so it
// takes a higher one or none. Once one has been tried, it's seen through to its acknowledgement.
pub fn Applier.needs_lowering(self, limit: Watts) -> Bool {
  match @held {
    :no_limit => true
    :limit(found) => found > limit or @own is not :untried
    :in_doubt(tried) => limit <= tried
    :unread => false
  }
}

fn stamp(choice: Choice) -> Acknowledgement {
  claim last Clock.now returned now and result.applied_at == now

  Acknowledgement { choice, applied_at: Clock.now() }
}

fn log_change(choice: Choice) {
  match choice {
    :fixed(limit) => logging.info("fallback", [("limit", "{limit}")])
    :envelope(envelope) => logging.info("applied", [
      ("issue", "{envelope.issue}"),
      ("limit", "{envelope.limit}"),
      ("until", "{envelope.until}"),
    ])
  }
}

fn log_restored(choice: Choice) {
  issue: LogLine = if choice is :envelope(envelope) { "{envelope.issue}" } else { "fixed" }
  logging.warn("restored", [("issue", issue), ("limit", "{choice.limit()}")])
}
