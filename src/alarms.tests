import system { FakeLog }

with Log = FakeLog.new()

test "a failure is logged when it starts, when its reason changes and when it ends" {
  var alarm = Alarm.new("save")
  alarm.clear()
  for _ in 0..2 { alarm.raise("full") }
  alarm.raise("denied")
  for _ in 0..2 { alarm.clear() }
  alarm.raise("denied")
  expect Log.lines == [
    "error: failing work=save reason=full",
    "error: failing work=save reason=denied",
    "info: recovered work=save",
    "error: failing work=save reason=denied",
  ]
}
