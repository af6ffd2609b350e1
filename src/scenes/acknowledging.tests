// An acknowledgement follows its limit, and the outbox delays no limit.
import server/scenarios { set_disk_fault, start_command, wait, write_file }
import ./site {
  acknowledgements, applied_time, arguments, envelope_file, limit_becomes, limit_is, limit_stays,
  on_site, outbox_files, send,
}

with scenarios

test "a new limit is written while the outbox hangs, and acknowledged afterward" {
  on_site(() => {
    _ = start_command(arguments)
    expect limit_becomes(1500) and limit_stays(1500)
    set_disk_fault(:stalled("outbox"))
    for (issue, limit) in [(1, 9000), (2, 0)] {
      send("a", issue, limit)
      expect limit_becomes(limit) and limit_stays(limit)
    }

    set_disk_fault(:ok)
    wait(1s)
    expect acknowledgements() == ["fixed, limit 1500", "issue 1, limit 9000", "issue 2, limit 0"]
  })
}

test "an acknowledgement's time is no earlier than the end of a slow write" {
  on_site(() => {
    send("a", 1, 0, from: 5s)
    edge = Clock.now().round_down(1s) + 5s
    _ = start_command(arguments)
    expect limit_becomes(1500) and limit_stays(1500)
    set_disk_fault(:slow(1500ms))  // A write has two syncs.
    wait(20s)

    expect outbox_files("issue-1.ack") is [path] and applied_time(path) >= edge + 3s
  })
}

test "whatever fails, no acknowledgement is ahead of the limit, and a restart catches up" {
  on_site(() => {
    send("a", 1, 5000, from: -1000h, until: 1000h)
    write_file(
      "drop/unfinished",
      envelope_file(3, 9000, from: -1000h, until: 1000h).trim_suffix("end\n"),
    )
    write_file("limit", "1500\n")
    simulate(() => {
      process = start_command(arguments)
      wait(500ms)
      process.signal(:kill)
      _ = process.wait_for_exit(1m)
    })

    // The fixed limit is rightly put back after SIGTERM, whose log line a crash may lose.
    may_fall_back = Signals.received returned :ok(_)
    expect limit_is(1500) or limit_is(5000)
    if acknowledgements().has("issue 1, limit 5000") and not may_fall_back { expect limit_is(5000) }

    _ = start_command(arguments)
    expect limit_becomes(5000) and limit_stays(5000)
    expect acknowledgements().has("issue 1, limit 5000")
  })
}
