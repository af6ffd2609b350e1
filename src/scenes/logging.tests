// A log that nobody reads delays nothing else.
import io
import system
import server/scenarios { becomes_true, set_disk_fault, start_command, wait, write_file }
import ../main
import ./site {
  acknowledgements, allow_all, arguments, deny, limit_becomes, limit_is, limit_stays, on_site, send,
}

with scenarios

// A path that stands for the pipe on standard error.
const pipe = "pipe"

// While `pipe` is stalled, nobody reads the log, and a line blocks its thread.
data PipedLog {}

PipedLog is Log {
  forward is_enabled

  fn line(self, line: LogLine) {
    _ = io.exists("pipe") catch _ { false }
    Log.line(line)
  }

  fn record(self, record: system.LogRecord) { @line(record.text()) }
}

fn main_with_pipe() -> u8 {
  with Log = PipedLog {} { main.main() }
}

test "a stalled log delays no limit, acknowledgement or stop" {
  on_site(program: main_with_pipe, () => {
    write_file(pipe, "")
    send("a", 1, 9000)
    process = start_command(arguments)
    expect limit_becomes(9000) and limit_stays(9000)
    set_disk_fault(:stalled(pipe))
    write_file("drop/junk", "junk")
    wait(1s)

    send("b", 2, 0, until: 6s)
    end = Clock.now().round_down(1s) + 6s
    expect limit_becomes(0)
    wait(end + 100ms - Clock.now())
    expect limit_is(9000)

    process.signal(:term)
    expect process.wait_for_exit(2s) == 0 and limit_is(1500)
    expect acknowledgements()
      == ["issue 1, limit 9000", "issue 2, limit 0", "issue 1, limit 9000", "fixed, limit 1500"]
  })
}

test "whenever the log stalls, and whatever is being logged, all other work is on time" {
  on_site(program: main_with_pipe, () => {
    write_file(pipe, "")
    stalls_at = each(0..6)
    if stalls_at == 0 { set_disk_fault(:stalled(pipe)) }
    process = start_command(arguments)
    expect limit_becomes(1500)

    // Between them, these steps make each thread log.
    for step in 1..=4 {
      wait(500ms)
      if stalls_at == step { set_disk_fault(:stalled(pipe)) }
      if step == 2 { write_file("drop/junk", "junk") }
      if step == 3 { deny("outbox") }
      send("{step}", step, 2000 * step)
      expect limit_becomes(2000 * step)
      wait(100ms)
      allow_all()
      expect becomes_true(1200ms, () => acknowledgements().size == step + 1)
    }

    if stalls_at == 5 { set_disk_fault(:stalled(pipe)) }
    process.signal(:term)
    expect becomes_true(100ms, () => limit_is(1500))
    expect process.wait_for_exit(1500ms) == 0 and acknowledgements().size == 6
  })
}
