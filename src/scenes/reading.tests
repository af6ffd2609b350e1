// A drop folder that's missing, damaged or hanging.
import file_details
import server/scenarios { set_disk_fault, start_command, wait, write_file }
import ../applying { Inverter }
import ./site {
  acknowledgements, arguments, check_edges, count_logged, deny, envelope_file, limit_becomes,
  limit_is, limit_stays, logged, on_site, receipts, send, start_acknowledged, with_store,
}

with scenarios

test "the fixed limit applies while the drop folder is missing" {
  on_site(() => {
    process = start_command(arguments.replace("--drop drop", "--drop later"))
    expect limit_becomes(1500) and limit_stays(1500)
    expect count_logged(process, ["work"], "failing read-drop-folder") == 1
    send("a", 1, 5000, folder: "later")
    expect limit_becomes(5000)
  })
}

test "the fixed limit applies while the drop folder's parent is missing too" {
  on_site(() => {
    write_file("limit", "9000\n")
    _ = start_command(arguments.replace("--drop drop", "--drop share/drop"))
    expect limit_becomes(1500) and limit_stays(1500)
    send("a", 1, 5000, folder: "share/drop")
    expect limit_becomes(5000)
  })
}

test "a link to a folder outside the drop folder is rejected, and nothing there is kept" {
  on_site(() => {
    send("a", 1, 0)
    send("b", 9, 9000, folder: "outside")
    file_details.make_symlink("../outside", "drop/more")
    process = start_command(with_store)
    expect limit_becomes(0) and limit_stays(0) and receipts() == ["kept 1"]
    expect count_logged(process, [], "rejected") == 1
    expect logged(process, ["file"]).has("rejected more")
  })
}

test "a file that's too large is logged with its issue" {
  on_site(() => {
    write_file("drop/a", envelope_file(7, 0, from: -48h, until: 48h).pad_end(5000))
    process = start_acknowledged(arguments)
    expect limit_stays(1500) and logged(process, ["issue"]) == ["rejected 7", "fallback"]
  })
}

test "a failure to read an envelope doesn't bring back the issue that it replaced" {
  on_site(() => {
    send("a", 1, 9000)
    send("today/b", 2, 0, until: 20s)
    send("today/c", 3, 500, from: 10s, until: 15s)
    _ = start_command(arguments)
    expect limit_becomes(0) and limit_stays(0)
    unreadable = each("drop", "drop/today", "drop/today/b")
    deny(unreadable)
    write_file("drop/download", "more")
    expect limit_stays(0)

    // The windows still begin and end.
    wait(20s)
    expect acknowledgements()
      == ["issue 2, limit 0", "issue 3, limit 500", "issue 2, limit 0", "issue 1, limit 9000"]
  })
}

fn add_damaged_file(path: Str) {
  deny(path)
  write_file(path, "junk")
}

test "a file that can't be looked up is rejected by name, and an envelope beside it counts" {
  on_site(() => {
    send("a", 1, 4000)
    process = start_acknowledged(each(arguments, with_store))
    add_damaged_file("drop/bad")
    wait(3s)
    send("b", 2, 0)
    expect limit_becomes(0) and limit_stays(0)
    expect count_logged(process, [], "rejected") == 1
      and logged(process, ["file"]).has("rejected bad")
  })
}

test "at a start, a file that can't be looked up doesn't bring back a superseded issue" {
  on_site(() => {
    write_file("limit", "0\n")
    send("a", 1, 9000)
    send("today/b", 2, 0)
    add_damaged_file("drop/today/bad")
    _ = start_command(arguments)
    expect limit_stays(0) and acknowledgements() == ["issue 2, limit 0"]
    expect Inverter.set_limit(limit: 9000) never called
  })
}

test "a window ends on time while a reading hangs" {
  on_site(() => {
    send("a", 1, 9000, until: 10s)
    end = Clock.now().round_down(1s) + 10s
    _ = start_command(arguments)
    expect limit_becomes(9000)
    set_disk_fault(:stalled("drop/a"))
    send("b", 2, 0)
    wait(end + 100ms - Clock.now())
    expect limit_is(1500)

    set_disk_fault(:ok)
    expect limit_becomes(0)
  })
}

test "whatever hangs and whenever, the known windows are kept, and a stop lowers the limit" {
  on_site(() => {
    send("a", 1, 9000)
    send("later/b", 2, 0, from: 58s, until: 63s)
    start = Clock.now().round_down(1s)
    process = start_command(arguments)
    expect limit_becomes(9000)

    // A reading may be under way as it hangs, or may only begin when the watch is made afresh.
    // The hang is short, since after 30 s of one the simulator slows calls on other files too.
    wait(55s)
    if each(true, false) { write_file("drop/download", "more") }
    wait(each(0ms, 30ms, 1s))
    stalled = each("drop", "drop/a", "drop/later", "outbox")
    set_disk_fault(:stalled(stalled))
    check_edges(start, [(58s, 9000, 0), (63s, 0, 9000)])

    process.signal(:term)
    expect limit_becomes(1500)
    expect process.wait_for_exit(30s) == if stalled == "outbox" { 1 } else { 0 }
  })
}
