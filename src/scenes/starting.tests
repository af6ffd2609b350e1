// What the limit is while the start waits for the drop folder or the store.
import server/scenarios { consistently, read_file, set_disk_fault, start_command, wait, write_file }
import ./site {
  acknowledgements, allow_all, arguments, crash, deny, each_outside_change, fail_changes,
  keep_in_store, limit_becomes, limit_is, limit_stays, logged, on_site, send, with_store,
}

with scenarios

test "a first reading that hangs lowers an old high limit, and is followed once it ends" {
  on_site(() => {
    old_limit = each(9000, 0)
    write_file("limit", "{old_limit}\n")
    send("a", 1, 4000)
    set_disk_fault(:stalled("drop/a"))
    process = start_command(arguments)
    wait(4900ms)
    expect limit_is(old_limit)
    wait(1100ms)
    expect logged(process, ["work"]).has("failing first-reading")
    expect consistently(14s, () => limit_is(min(old_limit, 1500)))

    set_disk_fault(:ok)
    expect limit_becomes(4000) and limit_stays(4000)
    expect logged(process, ["work"]).has("recovered first-reading")
    expect acknowledgements().join("; ")
      == if old_limit == 0 {
        "issue 1, limit 4000"
      } else {
        "fixed, limit 1500; issue 1, limit 4000"
      }
  })
}

test "while the first reading hangs, the fixed limit is tried until it's acknowledged, and kept" {
  on_site(() => {
    write_file("limit", "9000\n")
    send("a", 1, 4000)
    set_disk_fault(:stalled("drop/a"))
    _ = start_command(arguments)
    wait(4s)
    passing = each(0..8)
    fail_changes([passing])
    wait(5s)
    expect limit_is(1500) and acknowledgements() == ["fixed, limit 1500"]

    write_file("limit", "9000\n")
    expect limit_becomes(1500) and limit_stays(1500)
    write_file("limit", "0\n")
    expect limit_stays(0) and acknowledgements().size == 2
  })
}

test "whatever hangs at the start, no old limit stays above the fixed one, and none is raised" {
  on_site(() => {
    send("today/a", 1, 1500)
    write_file("outbox/collected", "")
    (contents, found) = each_outside_change()
    if contents is some(text) { write_file("limit", text) }
    stalled = each("drop/today/a", "drop/today", "drop", "outbox")
    set_disk_fault(:stalled(stalled))
    process = start_command(arguments)
    stops_after = each(10ms, 1s, 1h)
    if stops_after == 1h {
      wait(6s)
    } else {
      wait(stops_after)
      process.signal(:term)
      wait(3500ms)
    }

    if stalled == "outbox" {
      // The envelope has been read, and only a stop keeps it from applying.
      is_left = stops_after != 1h and found is some(lower) and lower < 1500
      expect if is_left { read_file("limit") == contents } else { limit_is(1500) }
    } else if found is some(lower) and lower <= 1500 {
      expect read_file("limit") == contents and acknowledgements().is_empty()
    } else {
      expect limit_is(1500) and acknowledgements() == ["fixed, limit 1500"]
    }
  })
}

test "while the first reading hangs, what's kept is applied if it lowers the limit" {
  on_site(() => {
    (old_limit, kept_limit) = (each(9000, 1000, 0), each(0, 1200, 4000))
    keep_in_store(kept_limit, from: 10s)
    wait(10s)
    write_file("limit", "{old_limit}\n")
    write_file("drop/slow", "junk")
    set_disk_fault(:stalled("drop/slow"))
    _ = start_command(with_store)
    wait(4900ms)
    expect limit_is(old_limit)
    wait(200ms)
    lowered = min(old_limit, min(kept_limit, 1500))
    expect limit_stays(lowered)
    source = if kept_limit > 1500 { "fixed" } else { "issue 1" }
    expect acknowledgements().join("; ")
      == if lowered == old_limit { "" } else { "{source}, limit {lowered}" }

    set_disk_fault(:ok)
    expect limit_becomes(kept_limit)
  })
}

test "while the first reading hangs, a kept window lowers the limit, and its end doesn't raise it" {
  on_site(() => {
    start = Clock.now().round_down(1s)
    keep_in_store(0, from: 10s, until: 12s)
    write_file("drop/slow", "junk")
    set_disk_fault(:stalled("drop/slow"))
    _ = start_command(with_store)
    wait(start + 9900ms - Clock.now())
    expect limit_is(1500)
    wait(200ms)
    expect consistently(5s, () => limit_is(0)) and acknowledgements() == ["issue 1, limit 0"]
  })
}

test "the first choice waits for the store, and after 5 seconds goes on within the fixed limit" {
  on_site(() => {
    send("a", 2, 4000)
    first = start_command(with_store)
    expect limit_becomes(4000) and limit_stays(4000)
    crash(first)

    send("a", 1, 9000)
    is_hanging = each(true, false)
    if is_hanging {
      set_disk_fault(:stalled(each("store", "store/kept.bin")))
    } else {
      deny("store/kept.bin")
    }

    process = start_command(with_store)
    is_late = each(true, false)
    wait(if is_late { 4900ms } else { 3500ms })
    expect limit_is(4000) and logged(process, ["work"]).is_empty()
    if is_late { expect limit_becomes(1500) and limit_stays(1500) }

    set_disk_fault(:ok)
    allow_all()
    expect limit_becomes(4000) and limit_stays(4000)
    expect logged(process, ["work"]).count(line => line.ends_with(" read-store"))
      == if is_late { 2 } else { 0 }
    expect acknowledgements()[1..].join("; ")
      == if is_late { "fixed, limit 1500; issue 2, limit 4000" } else { "issue 2, limit 4000" }
  })
}
