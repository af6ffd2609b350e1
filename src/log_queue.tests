import system { FakeLog }

with Log = FakeLog.new(), Unwritten = LineQueue.new()

fn add_lines(count: Int) {
  for number in 0..count { Unwritten.add("line {number}", Clock.monotonic()) }
}

// The writer takes a line, and is then kept waiting for this long.
fn block_writer(time: Duration) {
  add_lines(1)
  expect Unwritten.next(Clock.monotonic()) is some(:line(_))
  _ = tasks.sleep(time)
}

fn resume_writer() { tasks.limit_waits(1s, keep_writing) }

test "a burst loses no line while the reader is only slow" {
  block_writer(1900ms)
  add_lines(12_000)
  resume_writer()
  expect Log.lines.size == 12_000 and Log.lines[0] == "line 0"
}

test "a stalled reader gets a count of the dropped lines, and then the newest ones" {
  block_writer(2s)
  add_lines(12_000)
  resume_writer()
  expect Log.lines[0].ends_with(`"level":"warn","msg":"dropped","count":"2000"}`)
  expect Log.lines.size == 10_001 and Log.lines[1] == "line 2000"
}

test "a quiet log isn't taken for a stalled one" {
  add_lines(1)
  resume_writer()
  _ = tasks.sleep(1h)
  add_lines(12_000)
  resume_writer()
  expect Log.lines.size == 12_001
}

test "with several tasks logging at once, each one's lines are all written, and in order" {
  simulate(
    () => tasks.cancel_when(() => {
      tasks.each_index(
        3,
        task => for number in 0..3 {
          Unwritten.add("task {task} line {number}", Clock.monotonic())
          _ = tasks.sleep(1ms)
        },
      )

      wait_until_written(1h)
    }, keep_writing)
  )

  for task in 0..3 {
    expect Log.lines.filter(line => line.starts_with("task {task}"))
      == [0, 1, 2].map(number => "task {task} line {number}")
  }
}
