// What a stop leaves in the control file, what it waits for, and its exit code.
import server/scenarios {
  becomes_true, consistently, main_host, read_file, remove_file, set_disk_fault, start_command,
  wait, write_file,
}
import ../applying { Inverter }
import ./site {
  acknowledgements, allow_all, arguments, cancel, count_logged, crash, deny, each_outside_change,
  empty, envelope_file, fail_calls, keep_in_store, limit_becomes, limit_is, limit_stays, logged,
  on_site, receipts, receipts_become, send, set_control_file, start_acknowledged,
  wait_until_mid_second, with_store,
}

with scenarios

// The lowest of three limits.

test "a stop lowers a high limit to the fixed one, and acknowledges that" {
  on_site(() => {
    send("a", 1, 9000)
    process = start_command(arguments)
    expect limit_becomes(9000)
    process.signal(each(:term, :int, :hup))
    expect process.wait_for_exit(1s) == 0 and limit_is(1500)
    expect acknowledgements().sorted() == ["fixed, limit 1500", "issue 1, limit 9000"]
  })
}

test "a stop lowers the limit to a fixed one of 0" {
  on_site(() => {
    send("a", 1, 4000)
    process = start_command(arguments.replace("1500", "0"))
    expect limit_becomes(4000)
    process.signal(:term)
    expect process.wait_for_exit(1s) == 0 and limit_is(0)
    expect acknowledgements() == ["issue 1, limit 4000", "fixed, limit 0"]
  })
}

test "a stop leaves a low limit in force" {
  on_site(() => {
    send("a", 1, 0)
    process = start_command(arguments)
    expect limit_becomes(0)
    process.signal(:term)
    expect process.wait_for_exit(1s) == 0 and limit_is(0)
    expect acknowledgements() == ["issue 1, limit 0"]
  })
}

test "a stop lowers an outside limit that's higher, and leaves one that's lower" {
  on_site(() => {
    send("a", 1, 1000)
    process = start_command(arguments)
    expect limit_becomes(1000)
    wait_until_mid_second()
    (outside, left) = each((9000, 1000), (0, 0))
    write_file("limit", "{outside}\n")
    wait(20ms)
    process.signal(:term)
    expect process.wait_for_exit(1s) == 0 and limit_is(left)
  })
}

test "whatever a stop finds in the control file, it leaves the lowest of the three limits" {
  on_site(() => {
    limit = each(0, 1000, 9000)
    send("a", 1, limit)
    process = start_command(arguments)
    expect limit_becomes(limit)
    wait_until_mid_second()
    (contents, found) = each_outside_change()
    set_control_file(contents)
    process.signal(:term)
    expect process.wait_for_exit(1s) == 0

    allowed = min(limit, 1500)
    if found is some(lower) and lower < allowed {
      expect read_file("limit") == contents and acknowledgements().size == 1
    } else {
      expect limit_is(allowed)
    }
  })
}

// An envelope that has just arrived.

test "a stop counts an envelope that has just arrived, but only to lower the limit" {
  on_site(() => {
    send("a", 1, 1000)
    process = start_command(arguments)
    expect limit_becomes(1000) and limit_stays(1000)
    limit = each(0, 1200)
    send("b", 2, limit)
    wait(20ms)
    process.signal(:term)
    expect process.wait_for_exit(1s) == 0 and limit_is(min(limit, 1000))
    expect acknowledgements().join("; ")
      == if limit == 0 { "issue 1, limit 1000; issue 2, limit 0" } else { "issue 1, limit 1000" }
  })
}

test "however and whenever an envelope arrives before a stop, the limit that's left is within it" {
  on_site(() => {
    earlier = each(1000, 9000)
    send("a", 1, earlier)
    process = start_command(arguments)
    wait(each(20ms, 2s))  // The first reading is still under way, or long over.
    match each("new", "in place", "deep", "unreported", "busy") {
      "new" => send("b", 2, 500)
      "in place" => send("a", 2, 500)
      "deep" => send("2027/01/b", 2, 500)
      "unreported" => {
        envelope = envelope_file(2, 500)
        main_host().edit_disk(disk => { disk.files["drop/b"] = envelope.bytes })
      }
      else => {
        for _ in 0..8 {
          write_file("drop/download", "more")
          wait(20ms)
        }

        send("b", 2, 500)
      }
    }

    wait(each(0ms, 20ms, 55ms, 110ms))
    process.signal(:term)
    expect process.wait_for_exit(1s) == 0 and limit_is(500)
    expect acknowledgements().last() == "issue 2, limit 500"
  })
}

test "whichever calls to the disk fail during a stop, it counts an envelope that has just arrived" {
  on_site(() => {
    send("a", 1, 1000)
    process = start_command(arguments)
    expect limit_becomes(1000) and limit_stays(1000)
    send("b", 2, 0)
    failing = [each(0..30)] + List.filled(each(0, 3), 0)
    fail_calls(failing)
    process.signal(:term)
    expect process.wait_for_exit(10s) == 0
    fail_calls([])
    expect limit_is(0) and acknowledgements() == ["issue 1, limit 1000", "issue 2, limit 0"]
  })
}

test "a stop lowers the limit at once, and then waits up to 5 seconds for its reading" {
  on_site(() => {
    send("a", 1, 9000)
    process = start_command(arguments)
    expect limit_becomes(9000) and limit_stays(9000)
    set_disk_fault(:stalled("drop/a"))
    send("b", 2, 0)
    wait(each(0ms, 1s))
    process.signal(:term)
    wait(100ms)
    expect limit_is(1500)

    // The simulator takes up to a second to resume a stalled call.
    wait(3500ms)
    is_in_time = each(true, false)
    if is_in_time { set_disk_fault(:ok) }
    expect process.wait_for_exit(1600ms) == 0 and limit_is(if is_in_time { 0 } else { 1500 })
    expect logged(process, ["work"]).has("failing last-reading") == not is_in_time
  })
}

test "a stop while the folder is being read leaves a low limit in force" {
  on_site(() => {
    send("a", 1, 0)
    process = start_command(arguments)
    expect limit_becomes(0) and limit_stays(0)
    for _ in 0..each(1..10) {
      write_file("drop/download", "more")
      wait(20ms)
    }

    process.signal(:term)
    expect process.wait_for_exit(1s) == 0 and limit_is(0)
    expect acknowledgements() == ["issue 1, limit 0"]
  })
}

// A stop just after the start.

test "a stop just after a crash and a restart leaves the lower limit too" {
  on_site(() => {
    limit = each(0, 9000)
    send("a", 1, limit)
    write_file("limit", "{limit}\n")
    process = start_command(arguments)
    wait(each(10ms, 100ms))
    process.signal(:term)
    expect process.wait_for_exit(1s) == 0 and limit_is(min(limit, 1500))
  })
}

test "a stop during the first reading never raises the limit, even for a moment" {
  on_site(() => {
    send("a", 1, 9000)
    write_file("limit", "1500\n")
    set_disk_fault(:stalled("drop/a"))
    process = start_command(arguments)
    wait(1s)
    process.signal(:term)
    wait(1s)
    set_disk_fault(:ok)
    expect process.wait_for_exit(2s) == 0 and acknowledgements() == ["fixed, limit 1500"]
  })
}

test "a stop lowers an old high limit while the first reading hangs" {
  on_site(() => {
    write_file("limit", "9000\n")
    send("a", 1, 4000)
    set_disk_fault(:stalled("drop/a"))
    process = start_command(arguments)
    wait(1s)
    process.signal(:term)
    wait(2s)
    expect limit_is(1500) and acknowledgements() == ["fixed, limit 1500"]
    expect process.wait_for_exit(5s) == 0
  })
}

// A disk that fails or is slow.

test "a stop lowers the limit even if the disk is full for a moment" {
  on_site(() => {
    send("a", 1, 9000)
    process = start_command(arguments)
    expect limit_becomes(9000) and limit_stays(9000)
    set_disk_fault(:full)
    process.signal(:term)
    wait(2s)
    set_disk_fault(:ok)
    expect process.wait_for_exit(2s) == 0 and limit_is(1500)
    expect acknowledgements() == ["issue 1, limit 9000", "fixed, limit 1500"]
  })
}

test "whichever calls to the disk fail during a stop, it lowers the limit and acknowledges that" {
  on_site(() => {
    send("a", 1, 9000)
    process = start_command(arguments)
    expect limit_becomes(9000) and limit_stays(9000)
    failing = [each(0..30)] + List.filled(each(0, 5), 0)
    fail_calls(failing)
    process.signal(:term)
    expect process.wait_for_exit(10s) == 0
    fail_calls([])
    expect limit_is(1500) and acknowledgements() == ["issue 1, limit 9000", "fixed, limit 1500"]
  })
}

test "a stop that can't write the fixed limit exits with 1" {
  on_site(() => {
    send("a", 1, 9000)
    process = start_command(arguments)
    expect limit_becomes(9000) and limit_stays(9000)
    set_disk_fault(:full)
    process.signal(:term)
    expect process.wait_for_exit(22s) == 1
    expect acknowledgements() == ["issue 1, limit 9000"]
  })
}

test "a stop at any point in a slow write still lowers the limit, and acknowledges each change" {
  on_site(() => {
    process = start_command(arguments)
    expect limit_becomes(1500) and limit_stays(1500)
    set_disk_fault(:slow(1s))
    send("a", 1, 9000)
    wait(500ms * each(1..10))
    process.signal(:term)
    expect process.wait_for_exit(30s) == 0 and limit_is(1500)
    expect acknowledgements() == ["fixed, limit 1500", "issue 1, limit 9000", "fixed, limit 1500"]
  })
}

test "on a slow disk, a stop leaves the fixed limit, and the latest issue has the last word" {
  on_site(() => {
    send("a", 1, 4000)
    process = start_acknowledged(arguments)
    wait(1s)
    set_disk_fault(:slow(11s))
    if each("stop", "issues") == "stop" {
      process.signal(:term)
      expect process.wait_for_exit(1m) == 0 and limit_is(1500)
      expect acknowledgements() == ["issue 1, limit 4000", "fixed, limit 1500"]
    } else {
      send("b", 2, 9000)
      wait(3s)
      send("c", 3, 0)
      expect becomes_true(40s, () => limit_is(0)) and consistently(1m, () => limit_is(0))
    }
  })
}

test "however slow the disk, and whenever a stop comes, each change is written and acknowledged once" {
  on_site(() => {
    process = start_acknowledged(arguments)
    wait(1s)
    sync_time = each(4s, 6s, 11s, 25s, 70s)
    set_disk_fault(:slow(sync_time))
    send("a", 1, 9000)
    wait(1s + sync_time * each(0..6) / 2)
    process.signal(:term)
    expect process.wait_for_exit(sync_time * 12) == 0 and limit_is(1500)
    expect Inverter.set_limit.calls.map(call => call.args.limit) == [1500, 9000, 1500]
    expect acknowledgements() == ["fixed, limit 1500", "issue 1, limit 9000", "fixed, limit 1500"]

    // A write has two syncs.
    expect count_logged(process, ["work"], "failing set-limit")
      == if sync_time * 2 > 10s { 2 } else { 0 }
  })
}

test "a stop with a broken outbox still lowers the limit, and exits with 1" {
  on_site(() => {
    send("a", 1, 9000)
    process = start_command(arguments)
    expect limit_becomes(9000) and limit_stays(9000)
    deny("outbox")
    process.signal(:term)
    expect limit_becomes(1500) and process.wait_for_exit(21s) == 1
    expect acknowledgements() == ["issue 1, limit 9000"]
  })
}

test "a stop waits for an outbox that's broken for a moment" {
  on_site(() => {
    send("a", 1, 9000)
    process = start_command(arguments)
    expect limit_becomes(9000) and limit_stays(9000)
    deny("outbox")
    process.signal(:term)
    wait(5s)
    allow_all()
    expect process.wait_for_exit(2s) == 0
    expect acknowledgements() == ["issue 1, limit 9000", "fixed, limit 1500"]
  })
}

// With a store.

test "a day's envelopes get their receipts, and a stop keeps one that has just arrived" {
  on_site(() => {
    send("a", 1, 1000)
    process = start_command(with_store)
    expect limit_becomes(1000)
    for slot in 0..288 {
      from = 24h + 5m * slot
      send("{slot}", 2 + slot, 5000, from, until: from + 5m)
    }

    wait(9s)
    expect receipts().size == 289
    send("b", 300, 0)
    wait(20ms)
    process.signal(:term)

    // The simulator takes 2 ms to read each file.
    expect process.wait_for_exit(2s) == 0 and limit_is(0) and receipts().has("kept 300")
    expect acknowledgements() == ["issue 1, limit 1000", "issue 300, limit 0"]

    empty("drop")
    empty("outbox")
    remove_file("limit")
    _ = start_command(with_store)
    expect limit_becomes(0) and limit_stays(0)
    expect acknowledgements() == ["issue 300, limit 0"] and receipts().is_empty()
  })
}

test "a stop just after the start counts what's kept, whatever is slow, and raises nothing" {
  on_site(() => {
    keep_in_store(500)
    old_limit = each(9000, 1000, 0)
    write_file("limit", "{old_limit}\n")
    write_file("drop/slow", "junk")
    stalled = each("store", "drop/slow")
    set_disk_fault(:stalled(stalled))
    process = start_command(with_store)
    wait(each(10ms, 2s))
    process.signal(:term)
    wait(2s)
    expect limit_is(min(old_limit, if stalled == "store" { 1500 } else { 500 }))

    set_disk_fault(:ok)
    expect process.wait_for_exit(2s) == 0 and limit_is(min(old_limit, 500))
  })
}

test "a stop doesn't apply an envelope that a slow store knows to be canceled" {
  on_site(() => {
    cancel("c", 2)
    first = start_command(with_store)
    expect receipts_become(["canceled 2"]) and limit_stays(1500)
    crash(first)

    send("c", 2, 0)
    set_disk_fault(:stalled("store/kept.bin"))
    process = start_command(with_store)
    wait(1500ms)
    process.signal(:term)
    wait(1s)
    set_disk_fault(:ok)
    expect process.wait_for_exit(2s) == 0 and limit_is(1500) and receipts() == ["canceled 2"]
  })
}

test "a stop goes on without a damaged store, and exits with 1 if it had anything to keep" {
  on_site(() => {
    write_file("store/kept.bin", "junk")
    write_file("limit", "9000\n")
    process = start_command(with_store)
    wait(each(1s, 7s))
    has_envelope = each(true, false)
    if has_envelope { send("a", 1, 0) }
    process.signal(:term)
    expect limit_becomes(1500) or has_envelope
    expect process.wait_for_exit(26s) == if has_envelope { 1 } else { 0 }
    expect limit_is(if has_envelope { 0 } else { 1500 })
    expect read_file("store/kept.bin") == "junk" and receipts().is_empty()
  })
}

test "a stop waits 20 seconds in all for the store and the outbox, and no receipt is lost" {
  on_site(() => {
    send("a", 1, 9000)
    process = start_command(with_store)
    expect limit_becomes(9000) and limit_stays(9000)
    match each("store fails", "store hangs", "outbox fails", "outbox hangs") {
      "store fails" => deny("store/kept.bin")
      "store hangs" => set_disk_fault(:stalled("store"))
      "outbox fails" => deny("outbox")
      else => set_disk_fault(:stalled("outbox"))
    }

    send("b", 2, 0)
    process.signal(:term)
    expect limit_becomes(0)
    is_in_time = each(true, false)
    expect process.wait_for_exit(if is_in_time { 15s } else { 21s })
      == if is_in_time { none } else { some(1) }

    allow_all()
    set_disk_fault(:ok)
    if is_in_time { expect process.wait_for_exit(2s) == 0 } else { _ = start_command(with_store) }
    expect receipts_become(["kept 1", "kept 2"])
  })
}
