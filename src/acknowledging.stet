// Sends acknowledgements to the outbox, on a thread of its own, so that it can't hold up a limit.
import tasks
import ./alarms { Alarm }
import ./choices { Choice }
import ./outbox { Acknowledgement, Outbox }

// A choice that's in force at the inverter, and when its latest acknowledgement was made.
pub data Standing { choice: Choice, made_at: MonotonicTime }

const changed = tasks.Notify.new()

pub locked port Unsent = Backlog { add, withdraw, repeatable, repeat, oldest, remove }

// The acknowledgements that the outbox hasn't taken yet, oldest first.
pub type Backlog {
  waiting: List<Acknowledgement> = [],
  standing: Standing? = none,
  repeats: Int = 0,
}

pub fn Backlog.new() -> Backlog {
  claim result.waiting.is_empty()
  claim result.standing is none

  Backlog {}
}

fn Backlog.add(edit self, acknowledgement: Acknowledgement, made_at: MonotonicTime) {
  claim @waiting == old @waiting + [acknowledgement]
  claim @standing == some(Standing { choice: acknowledgement.choice, made_at })

  @waiting.push(acknowledgement)
  @standing = Standing { choice: acknowledgement.choice, made_at }
  changed.wake_all()
}

// The inverter may no longer have the limit that was last acknowledged, so it mustn't be repeated.
fn Backlog.withdraw(edit self) {
  claim @standing is none and @waiting == old @waiting

  @standing = none
}

fn Backlog.repeatable(self) -> Standing? {
  claim result == if @waiting.is_empty() { @standing } else { none }

  if @waiting.is_empty() { @standing } else { none }
}

// Acknowledges `earlier` again, unless it has been withdrawn or overtaken since it was looked up.
fn Backlog.repeat(edit self, earlier: Standing, applied_at: Moment, made_at: MonotonicTime) {
  // Only the standing choice is repeated, and that starts the count again.
  claim if (old @waiting).is_empty() and (old @standing) == some(earlier) {
    @waiting == [Acknowledgement { choice: earlier.choice, applied_at, repeat: @repeats }]
      and @standing == some(Standing { choice: earlier.choice, made_at })
      and @repeats > old @repeats
  } else {
    identical(self, old self)
  }

  // Repeats can't pile up.
  claim @waiting.size <= max((old @waiting).size, 1)

  if @repeatable() != some(earlier) { return }

  @repeats += 1
  @waiting.push(Acknowledgement { choice: earlier.choice, applied_at, repeat: @repeats })
  @standing = Standing { ..earlier, made_at }
  changed.wake_all()
}

fn Backlog.oldest(self) -> Acknowledgement? {
  claim (result is none) == @waiting.is_empty()
  claim if result is some(oldest) { oldest == @waiting[0] }

  @waiting.first()
}

fn Backlog.remove(edit self, sent: Acknowledgement) {
  claim @waiting == (old @waiting).filter(other => other != sent)
  claim @standing == old @standing

  @waiting.retain(other => other != sent)
  changed.wake_all()
}

// Sends each acknowledgement as it comes. What fails is logged, and tried again every second.
pub fn keep_acknowledging() {
  var alarm = Alarm.new("acknowledge")
  while not tasks.is_canceled() {
    _ = changed.wait_until(test: () => Unsent.oldest() is not none)
    if not send_waiting(edit alarm) { _ = tasks.sleep(1s) }
  }
}

// Returns false if one of them failed.
pub fn send_waiting(edit alarm: Alarm) -> Bool {
  // Only what's in the backlog is sent, and it stays there until the outbox has taken it.
  claim before Outbox.send(sent) {
    last Unsent.oldest returned some(oldest) and sent == :acknowledgement(oldest)
  }

  claim before Unsent.remove(removed) {
    last Outbox.send(sent) returned :done and sent == :acknowledgement(removed)
  }

  while Unsent.oldest() is some(oldest) {
    if not outbox.try_to_send(:acknowledgement(oldest), edit alarm) { return false }
    Unsent.remove(oldest)
  }

  true
}

// Waits until a limit is in force and nothing is waiting. Returns none if the task is canceled.
pub fn wait_for_repeatable() -> Standing? {
  if changed.wait_for_item(() => Unsent.repeatable()) is :ok(standing) { standing } else { none }
}

// Returns false if some are still unsent after `time`.
pub fn wait_until_sent(time: Duration) -> Bool {
  changed.wait_until(time, () => Unsent.oldest() is none)
}
