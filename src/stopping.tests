import clock { FakeClock }
import system { FakeLog }
import ./acknowledging { Backlog, Unsent }
import ./checking { Checker }
import ./kept { Kept, Memory }
import ./published { Latest }
import ./starting { await_first_reading }

with Clock = FakeClock { ms: 1_799_316_000_250, frozen: true }, Log = FakeLog.new()

// An inverter that can be written, but not read.
shared type WriteOnly { limit: Watts? = none }

WriteOnly is Inverter {
  fn set_limit(edit self, limit: Watts) -> Inverter.set_limit {
    @limit = limit
    :done
  }

  fn read_limit(self) -> Inverter.read_limit { :failed("denied") }
}

with Inverter = WriteOnly {},
  Published = Latest.new(),
  Kept = Memory.new(has_store: false),
  Unsent = Backlog.new()

test "with neither the folder nor the inverter read, the start writes nothing, and a stop leaves 0" {
  var applier = Applier.new(), checker = Checker.new()
  started = Clock.monotonic()
  expect not tasks.limit_waits(
    20s,
    () => await_first_reading(edit applier, edit checker, 1500, started),
  )
  expect Inverter.set_limit never called
  expect stop(edit applier, 1500, started) and Inverter.limit == 0
}

test "with neither the store nor the inverter read, a stop leaves 0"
    with Kept = Memory.new(has_store: true) {
  var applier = Applier.new()
  Published.replace([])
  Published.finish()
  expect stop(edit applier, 1500, Clock.monotonic())
  expect Inverter.set_limit.calls.map(call => call.args.limit) == [0]
}
