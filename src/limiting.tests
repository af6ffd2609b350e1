import clock { FakeClock }
import system { FakeLog }
import ./published { Known }

with Clock = FakeClock { ms: 1_799_316_000_250, frozen: true }, Log = FakeLog.new()

test "two copies of a superseded envelope are logged once" {
  now = Clock.now()
  earlier = Envelope { issue: 1, from: now, until: now + 1h, limit: 9000 }
  later = Envelope { ..earlier, issue: 2 }
  known = Known { envelopes: [earlier, later, earlier], lacks_folder: false, lacks_store: false }
  _ = log_superseded(Decision { choice: :envelope(later), known, made_at: now }, Set())
  expect Log.lines == ["info: superseded issue=1 by=2"]
}
