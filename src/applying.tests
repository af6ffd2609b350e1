import system { FakeLog }
import tasks
import ./acknowledging { Backlog }
import ./envelopes { Envelope, Issue }
import ./outbox { Message, Outbox }

shared type FakeInverter { limit: Watts? = none, is_unreadable: Bool = false }

FakeInverter is Inverter {
  fn set_limit(edit self, limit: Watts) -> Inverter.set_limit {
    @limit = limit
    :done
  }

  fn read_limit(self) -> Inverter.read_limit {
    if @is_unreadable { return :failed("denied") }
    if @limit is some(limit) { :exactly(limit) } else { :no_limit }
  }
}

shared type FakeOutbox { received: List<Acknowledgement> = [], is_broken: Bool = false }

FakeOutbox is Outbox {
  fn send(edit self, message: Message) -> Outbox.send {
    if @is_broken { return :failed("full") }
    @received.push_unique(acknowledgement_in(message))
    :done
  }
}

fn acknowledgement_in(message: Message) -> Acknowledgement {
  :acknowledgement(acknowledgement) = message else panic("there's no store")
  acknowledgement
}

with Inverter = FakeInverter {}, Outbox = FakeOutbox {}, Unsent = Backlog.new(), Log = FakeLog.new()

// Takes one turn of the limit's thread, and then one of the outbox's.
type Site { applier: Applier, outbox_alarm: Alarm }

fn Site.new() -> Site {
  Site { applier: Applier.new(), outbox_alarm: Alarm.new("acknowledge") }
}

fn Site.is_done(self) -> Bool { @applier.own is :in_force(_) and Unsent.oldest() is none }

fn Site.apply(edit self, choice: Choice) {
  @applier.apply(choice)
  _ = acknowledging.send_waiting(edit @outbox_alarm)
}

fn issued(issue: Issue, limit: Watts) -> Choice {
  :envelope(Envelope { issue, from: Moment.epoch(), until: Moment.epoch() + 1h, limit })
}

fn acknowledged() -> List<Choice> { Outbox.received.map(each_one => each_one.choice) }

test "each change is written, logged and then acknowledged, once" {
  var site = Site.new()
  for choice in [issued(1, 5000), issued(1, 5000), :fixed(1500), :fixed(1500)] {
    site.apply(choice)
  }

  expect before Outbox.send(sent) {
    last Inverter.set_limit(limit) returned :done
      and limit == acknowledgement_in(sent).choice.limit()
  }

  expect Inverter.set_limit.calls.map(call => call.args.limit) == [5000, 1500]
  expect acknowledged() == [issued(1, 5000), :fixed(1500)]
  expect Log.lines == [
    "info: applied issue=1 limit=5000 until=1970-01-01T01:00:00.000Z",
    "info: fallback limit=1500",
  ]
}

test "a new issue with the same limit is acknowledged too" {
  var site = Site.new()
  site.apply(issued(1, 5000))
  site.apply(issued(2, 5000))
  expect acknowledged() == [issued(1, 5000), issued(2, 5000)]
}

test "a limit isn't acknowledged until a write of it succeeds" {
  var site = Site.new()
  Inverter.set_limit.answer_next(each(:failed("full"), :timed_out, :canceled, :malformed))
  site.apply(issued(1, 0))
  expect Outbox.send never called
  expect not site.is_done()

  site.apply(issued(1, 0))
  expect Inverter.limit == 0 and acknowledged() == [issued(1, 0)] and site.is_done()
}

test "the earlier limit is written again after a failed write, which may have taken effect" {
  var site = Site.new()
  site.apply(:fixed(1500))
  Inverter.set_limit.answer_next(:timed_out)
  site.apply(issued(1, 9000))
  site.apply(:fixed(1500))
  expect Inverter.set_limit.calls.map(call => call.args.limit) == [1500, 9000, 1500]
}

test "an inverter that can't be read is logged once, and gets only changes" {
  var site = Site.new()
  Inverter.is_unreadable = true
  for choice in [issued(1, 5000), issued(1, 5000), issued(2, 0), issued(2, 0)] {
    _ = site.applier.check(1s)
    site.apply(choice)
  }

  expect acknowledged() == [issued(1, 5000), issued(2, 0)]
  expect Log.lines.filter(line => line.contains("work="))
    == ["error: failing work=check-limit reason=denied"]
}

test "a limit is logged as restored once its write succeeds, and the next change isn't" {
  var site = Site.new()
  site.apply(issued(1, 0))
  Inverter.limit = 9000
  Inverter.set_limit.answer_next(:failed("full"))
  for _ in 0..2 {
    _ = site.applier.check(1s)
    site.apply(issued(1, 0))
  }

  expect Log.lines.last() == "warn: restored issue=1 limit=0"

  Inverter.limit = 9000
  _ = site.applier.check(1s)
  site.apply(:fixed(1500))
  expect Log.lines.last() == "info: fallback limit=1500"
}

test "lowering never raises the last limit that was written, even if it can't be read back" {
  var site = Site.new()
  site.apply(issued(1, 1000))
  Inverter.is_unreadable = each(true, false)
  if not Inverter.is_unreadable { Inverter.limit = each(1000, 9000) }
  _ = site.applier.check(1s)
  expect site.applier.lower_to(issued(2, 1200)) and Inverter.limit == 1000
}

test "after a failed write to an inverter that can't be read, only that limit or a lower one is due" {
  var applier = Applier.new()
  expect not applier.needs_lowering(0)
  Inverter.set_limit.answer_next(:failed("full"))
  applier.apply(issued(1, 500))
  expect applier.needs_lowering(500) and not applier.needs_lowering(501)
}

test "a broken outbox holds up no limit, is logged once, and later gets every acknowledgement" {
  var site = Site.new()
  Outbox.is_broken = true
  site.apply(issued(1, 5000))
  site.apply(issued(2, 0))
  expect Inverter.limit == 0 and not site.is_done()

  Outbox.is_broken = false
  site.apply(issued(2, 0))
  expect acknowledged() == [issued(1, 5000), issued(2, 0)] and site.is_done()
  expect Inverter.set_limit.calls.size == 2
  expect Log.lines.filter(line => line.contains("work="))
    == ["error: failing work=acknowledge reason=full", "info: recovered work=acknowledge"]
}

test "an outbox that refuses every write is tried once a second" {
  var applier = Applier.new()
  Outbox.is_broken = true
  applier.apply(:fixed(1500))
  tasks.cancel_when(() => {
    _ = tasks.sleep(10s)
    expect 9 <= Outbox.send.calls.size <= 11

    Outbox.is_broken = false
    expect acknowledging.wait_until_sent(2s)
  }, acknowledging.keep_acknowledging)

  expect acknowledged() == [:fixed(1500)]
}

test "an acknowledgement that gets no answer is logged, and sent again" {
  var site = Site.new()
  Outbox.send.answer_next(each(:timed_out, :canceled, :malformed))
  site.apply(:fixed(1500))
  expect Log.lines.last() == "error: failing work=acknowledge reason=no answer"
  expect not site.is_done()

  site.apply(:fixed(1500))
  expect acknowledged() == [:fixed(1500)] and site.is_done()
}

test "whatever is lost or late, a limit is written before it's acknowledged" {
  var site = Site.new()
  simulate(() => {
    for choice in [issued(1, 5000), issued(2, 0), :fixed(1500)] { site.apply(choice) }
  })

  site.apply(:fixed(1500))
  expect before Outbox.send(sent) {
    Inverter.set_limit(limit: acknowledgement_in(sent).choice.limit()) returned :done
  }

  expect acknowledged().last() == :fixed(1500) and site.is_done()
}

test "with both at work at once, each limit is acknowledged after it's written, and in order" {
  choices = [issued(1, 5000), issued(2, 0), issued(3, 700), :fixed(1500)]
  var applier = Applier.new()
  simulate(
    () => tasks.cancel_when(() => {
      for choice in choices {
        while applier.own != :in_force(choice) { applier.apply(choice) }
      }

      expect acknowledging.wait_until_sent(1h)
    }, acknowledging.keep_acknowledging)
  )

  expect before Outbox.send(sent) {
    Inverter.set_limit(limit: acknowledgement_in(sent).choice.limit()) returned :done
  }

  expect acknowledged() == choices
}

test "a limit is repeated only once none is waiting, and without a write or a log line" {
  var site = Site.new()
  expect Unsent.repeatable() is none
  site.applier.apply(issued(1, 5000))
  expect Unsent.repeatable() is none

  for _ in 0..2 {
    site.apply(issued(1, 5000))
    standing = Unsent.repeatable() else panic("it's in force, and has been sent")
    for _ in 0..2 { Unsent.repeat(standing, Clock.now(), Clock.monotonic()) }
  }

  site.apply(issued(1, 5000))
  expect Outbox.received.map(sent => sent.repeat) == [none, some(1), some(2)]
  expect acknowledged() == List.filled(3, issued(1, 5000))
  expect Inverter.set_limit.calls.size == 1 and Log.lines.size == 1
}

test "a repeat is dropped if its limit is replaced, or is in doubt, by the time it's made" {
  var site = Site.new()
  site.apply(issued(1, 5000))
  standing = Unsent.repeatable() else panic("it's in force, and has been sent")
  match each("replaced", "failed write", "overwritten") {
    "replaced" => site.apply(issued(2, 0))
    "failed write" => {
      Inverter.set_limit.answer_next(each(:failed("full"), :timed_out))
      site.apply(issued(2, 0))
    }
    else => {
      Inverter.limit = each(some(0), none)
      _ = site.applier.check(1s)
    }
  }

  Unsent.repeat(standing, Clock.now(), Clock.monotonic())
  expect Unsent.oldest() is none
}
