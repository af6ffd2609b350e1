// What the store keeps, for how long, and what happens when it fails or is damaged.
import server/scenarios {
  becomes_true, consistently, move_clock, power_loss, read_file, read_file_bytes, remove_file,
  set_disk_fault, start_command, wait, write_file,
}
import ./site {
  acknowledgements, allow_all, cancel, check_edges, contents_of, count_logged, crash, deny, empty,
  files_in, keep_in_store, limit_becomes, limit_is, limit_stays, logged, on_site, receipts,
  receipts_become, send, with_store,
}

with scenarios

test "an envelope or a cancellation counts without its file, after a kill or a power cut" {
  on_site(() => {
    for issue, limit in [1000, 4000, 0] { send("{issue}", issue, limit) }
    process = start_command(with_store)
    expect limit_becomes(0)
    cancel("c", 2)
    expect limit_becomes(4000)
    empty("drop")
    expect limit_stays(4000)
    expect logged(process, ["issue"])
        .filter(line => line.starts_with("kept") or line.starts_with("canceled"))
      == ["kept 0", "kept 1", "kept 2", "canceled 2"]

    if each(true, false) { crash(process) } else { power_loss() }
    empty("drop")
    _ = start_command(with_store)
    expect limit_stays(4000)
    expect acknowledgements() == ["issue 2, limit 0", "issue 1, limit 4000", "issue 1, limit 4000"]
  })
}

test "an envelope that's read is kept, even if it's replaced before the folder settles" {
  on_site(() => {
    send("a", 2, 0)
    _ = start_command(with_store)
    wait(20ms)
    expect read_file("limit") is none
    send("a", 1, 9000)
    expect limit_becomes(0) and limit_stays(0)
  })
}

test "an envelope stays while its file is resent, overwritten and lost" {
  on_site(() => {
    send("a", 1, 10000)
    send("b", 2, 0)
    resent = contents_of("drop/b")
    _ = start_command(with_store)
    expect limit_becomes(0)
    write_file("drop/b", "")
    wait(2s)
    write_file("drop/b", resent)
    expect limit_stays(0)
    send("b", 3, 5000, from: 24h, until: 25h)
    expect limit_stays(0)
    empty("drop")
    remove_file("drop")
    expect limit_stays(0) and acknowledgements() == ["issue 2, limit 0"]
    expect receipts() == ["kept 1", "kept 2", "kept 3"]
  })
}

test "a kept window begins and ends after a kill, with no new receipt" {
  on_site(() => {
    send("a", 1, 4000)
    process = start_command(with_store)
    expect limit_becomes(4000)
    send("b", 2, 0, from: 10s, until: 15s)
    start = Clock.now().round_down(1s)
    expect receipts_become(["kept 1", "kept 2"])
    wait(1s)
    crash(process)
    empty("drop")
    empty("outbox")

    _ = start_command(with_store)
    check_edges(start, [(10s, 4000, 0), (15s, 0, 4000)])

    expect acknowledgements() == ["issue 1, limit 4000", "issue 2, limit 0", "issue 1, limit 4000"]
    expect receipts().is_empty()
  })
}

test "a cancellation is kept once it has its closing line, and outlasts its file" {
  on_site(() => {
    send("a", 1, 4000)
    send("b", 2, 0)
    process = start_command(with_store)
    expect limit_becomes(0)
    write_file("drop/c", "cancel 2\n")
    expect limit_stays(0) and logged(process, ["issue"]).has("rejected 2")
    expect receipts() == ["kept 1", "kept 2"]

    cancel("c", 2)
    expect limit_becomes(4000) and receipts_become(["canceled 2", "kept 1", "kept 2"])
    expect acknowledgements() == ["issue 2, limit 0", "issue 1, limit 4000"]
    remove_file("drop/c")
    process.signal(:term)
    expect process.wait_for_exit(1s) == 0

    empty("outbox")
    _ = start_command(with_store)
    expect limit_becomes(4000) and limit_stays(4000)
    expect acknowledgements() == ["issue 1, limit 4000"] and receipts().is_empty()
  })
}

test "a clock that's ahead loses an envelope only once it's a day past the window" {
  on_site(() => {
    keep_in_store(0)
    process = start_command(with_store)
    ahead = each(24h + 59m, 25h)
    move_clock(ahead)
    expect limit_becomes(1500) and limit_stays(1500)
    crash(process)
    move_clock(-ahead)
    _ = start_command(with_store)
    wait(1s)
    expect limit_is(if ahead < 25h { 0 } else { 1500 }) and receipts().is_empty()
  })
}

test "an envelope that seemed to be over when it was read is kept once the clock is put right" {
  on_site(() => {
    send("a", 1, 0)
    move_clock(2h)
    _ = start_command(with_store)
    expect limit_becomes(1500) and limit_stays(1500) and receipts().is_empty()
    move_clock(-2h)
    expect limit_becomes(0) and receipts_become(["kept 1"])
  })
}

test "a store that fails or hangs delays only the receipt" {
  on_site(() => {
    send("a", 1, 9000)
    process = start_command(with_store)
    expect limit_becomes(9000) and limit_stays(9000)
    if each("fails", "hangs") == "fails" {
      deny("store/kept.bin")
    } else {
      set_disk_fault(:stalled("store"))
    }

    send("b", 2, 0)
    expect limit_becomes(0) and becomes_true(500ms, () => acknowledgements().size == 2)
    remove_file("drop/b")
    expect consistently(6s, () => limit_is(0)) and receipts() == ["kept 1"]
    expect count_logged(process, ["work"], "failing save-store") == 1
    expect not logged(process, ["issue"]).has("kept 2")

    allow_all()
    set_disk_fault(:ok)
    expect receipts_become(["kept 1", "kept 2"])
  })
}

test "a damaged store is left untouched, and emptying it starts afresh" {
  on_site(() => {
    send("a", 1, 9000)
    first = start_command(with_store)
    expect limit_becomes(9000) and limit_stays(9000)
    crash(first)
    for path in files_in("store") {
      whole = read_file_bytes(path) else panic("it was listed")
      write_file(path, whole[..whole.size / 2])
    }

    damaged = files_in("store").map(path => (path, read_file_bytes(path)))
    process = start_command(with_store)
    wait(5500ms)
    expect logged(process, ["work", "reason"]).has("failing read-store it's cut short or garbled")
    expect limit_is(1500) and acknowledgements().last() == "fixed, limit 1500"
    send("b", 2, 500)
    expect limit_becomes(500) and limit_stays(500) and receipts() == ["kept 1"]
    expect files_in("store").map(path => (path, read_file_bytes(path))) == damaged

    empty("store")
    expect receipts_become(["kept 1", "kept 1", "kept 2"])
    cancel("c", 2)
    expect limit_becomes(9000)
  })
}
