import clock { FakeClock }
import system { FakeLog }
import ./published { Known }

with Clock = FakeClock { ms: 1_799_316_000_250, frozen: true }, Log = FakeLog.new()

test "two copies of a superseded envelope are logged once" {
  now = Clock.now()
  earlier = Envelope { issue: 1, from: now, until: now + 1h, limit: 9000 }
  later = Envelope { ..earlier, issue: 2 }
  known = Known { envelopes: [earlier, later, earlier], lacks_folder: false, lacks_store: false }
  _ = log_superseded(Decision { choice: :envelope(later), known, made_at: now }, Set())
  expect Log.lines == ["info: superseded issue=1 by=2"]
}

// An inverter that can be written, but not read.
shared type WriteOnly { limit: Watts? = none }

WriteOnly is Inverter {
  fn set_limit(edit self, limit: Watts) -> Inverter.set_limit {
    @limit = limit
    :done
  }

  fn read_limit(self) -> Inverter.read_limit { :failed("denied") }
}

with Inverter = WriteOnly {},
  Published = Latest.new(),
  Kept = Memory.new(has_store: false),
  Unsent = Backlog.new()

test "with neither the folder nor the inverter read, the start writes nothing, and a stop leaves 0" {
  var applier = Applier.new(), checker = Checker.new()
  started = Clock.monotonic()
  expect not tasks.limit_waits(
    20s,
    () => await_first_reading(edit applier, edit checker, 1500, started),
  )
  expect Inverter.set_limit never called
  expect stop(edit applier, 1500, started) and Inverter.limit == 0
}

test "with neither the store nor the inverter read, a stop leaves 0"
    with Kept = Memory.new(has_store: true) {
  var applier = Applier.new()
  Published.replace([])
  Published.finish()
  expect stop(edit applier, 1500, Clock.monotonic())
  expect Inverter.set_limit.calls.map(call => call.args.limit) == [0]
}
