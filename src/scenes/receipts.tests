// Each notice that's kept gets one receipt, once it's safely stored.
import server/scenarios { power_loss, set_disk_fault, start_command, wait, write_file }
import ./site {
  cancel, count_logged, crash, empty, fail_changes, limit_becomes, limit_is, limit_stays, on_site,
  receipts, receipts_become, send, send_copy, with_store,
}

with scenarios

test "what's canceled or over gets no receipt, and each envelope of an issue gets one" {
  on_site(() => {
    _ = start_command(with_store)
    cancel("a", 7)
    expect receipts_become(["canceled 7"])
    send("b", 7, 9000)
    send("c", 8, 0, from: -25h, until: -24h)
    expect limit_stays(1500) and receipts() == ["canceled 7"]

    send("d", 9, 2000)
    expect receipts_become(["canceled 7", "kept 9"])
    send("d", 9, 3000)
    expect limit_stays(2000)
    send_copy("d", "e")
    expect limit_stays(2000) and receipts() == ["canceled 7", "kept 9", "kept 9"]
    cancel("f", 9)
    expect limit_becomes(1500)
  })
}

test "whichever change to the disk fails, each notice gets exactly one receipt" {
  on_site(() => {
    process = start_command(with_store)
    expect limit_becomes(1500) and limit_stays(1500)
    failing = [each(0..30)] + List.filled(each(0, 2), 0)
    fail_changes(failing)
    send("a", 1, 0, from: 1h, until: 2h)
    cancel("b", 2)
    wait(5s)
    fail_changes([])
    expect receipts() == ["canceled 2", "kept 1"]
    expect count_logged(process, ["issue"], "kept 1") == 1
  })
}

test "an outbox that hangs doesn't hold up the store" {
  on_site(() => {
    process = start_command(with_store)
    expect limit_becomes(1500) and limit_stays(1500)
    set_disk_fault(:stalled("outbox"))
    for (issue, limit) in [(1, 9000), (2, 0)] {
      send("a", issue, limit)
      expect limit_becomes(limit) and limit_stays(limit)
    }

    crash(process)
    set_disk_fault(:ok)
    empty("drop")
    _ = start_command(with_store)
    expect limit_stays(0) and receipts() == ["kept 1", "kept 2"]
  })
}

test "whatever fails, what has a receipt is remembered, and what's remembered gets a receipt" {
  set_time_limit(120s)
  on_site(() => {
    send("a", 1, 5000, from: -1000h, until: 1000h)
    write_file("drop/unfinished", "cancel 1\n")
    simulate(() => {
      process = start_command(with_store)
      wait(200ms)
      cancel("b", 2)
      wait(500ms)
      process.signal(:kill)
      _ = process.wait_for_exit(1m)
    })

    if each(true, false) { power_loss() }
    empty("drop")
    _ = start_command(with_store)
    wait(2s)
    expect limit_is(if receipts().has("kept 1") { 5000 } else { 1500 })

    is_canceled = receipts().has("canceled 2")
    send("c", 2, 0)
    wait(1s)
    expect limit_is(0) == not is_canceled and not receipts().has("canceled 1")
  })
}
