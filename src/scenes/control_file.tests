// A control file that's changed by others, or can't be written or read in time.
import file_details
import server/scenarios {
  becomes_true, consistently, read_file, remove_file, set_disk_fault, start_command, wait,
  write_file,
}
import ../applying { Inverter }
import ./site {
  acknowledgements, applied_times, arguments, count_control_reads, count_logged,
  each_outside_change, is_on_time, keep_in_store, limit_becomes, limit_is, limit_stays, logged,
  main_with_slow_reads, on_site, repeating, send, set_control_file, set_read_time,
  start_acknowledged, wait_until_mid_second, with_store,
}

with scenarios

test "a control file that's changed or removed is restored, and acknowledged again" {
  on_site(() => {
    send("a", 1, 0)
    process = start_command(arguments)
    expect limit_becomes(0) and limit_stays(0)
    write_file("limit", "10000\n")
    expect limit_becomes(0) and limit_stays(0)
    expect logged(process, ["issue", "limit"]) == ["applied 1 0", "restored 1 0"]
    expect acknowledgements() == ["issue 1, limit 0", "issue 1, limit 0"]

    remove_file("limit")
    expect limit_becomes(0) and consistently(10s, () => limit_is(0))
    expect logged(process, ["issue", "limit"]) == ["applied 1 0", "restored 1 0", "restored 1 0"]
    expect acknowledgements() == ["issue 1, limit 0", "issue 1, limit 0", "issue 1, limit 0"]
  })
}

test "whatever else the control file holds, the chosen limit is back within a second" {
  on_site(() => {
    (source, limit) = each(("fixed", 1500), ("issue 1", 0), ("issue 1", 9000))
    if source != "fixed" { send("a", 1, limit) }
    process = start_command(arguments)
    expect limit_becomes(limit)
    wait_until_mid_second()
    set_control_file(each_outside_change().0)
    wait(1s)
    expect limit_stays(limit)
    expect acknowledgements() == ["{source}, limit {limit}", "{source}, limit {limit}"]
    expect logged(process, ["issue", "limit"])[1..]
      == ["restored {source.trim_prefix("issue ")} {limit}"]
  })
}

test "a control file that's a link stays one, and the file that it leads to keeps its mode" {
  on_site(() => {
    mode = 0x1a0  // This is 640.
    write_file("inv/limit", "4000\n")
    file_details.chmod("inv/limit", mode)
    file_details.make_symlink("inv/limit", "limit")
    send("a", 1, 0)
    _ = start_acknowledged(arguments)
    expect read_file("inv/limit") == "0\n"
    expect file_details.metadata("inv/limit", follow: false)?.mode == mode
    expect file_details.link_target("limit") == "inv/limit".bytes
  })
}

test "a full disk delays a limit, which is written and acknowledged once there's room" {
  on_site(() => {
    send("a", 1, 0, from: 3s)
    process = start_command(arguments)
    expect limit_becomes(1500)
    wait(100ms)
    set_disk_fault(:full)
    wait(10s)
    expect limit_is(1500) and acknowledgements() == ["fixed, limit 1500"]

    set_disk_fault(:ok)
    expect limit_becomes(0) and limit_stays(0)
    expect acknowledgements() == ["fixed, limit 1500", "issue 1, limit 0"]
    expect logged(process, ["work"])
      == ["fallback", "failing set-limit", "recovered set-limit", "applied"]
  })
}

test "a slow write counts, and is made, logged and acknowledged once" {
  on_site(() => {
    write_file("limit", "4000\n")
    send("a", 1, 0)
    process = start_command(arguments)

    // A simulated sync can't be given up on, as the start does with the one that makes the outbox.
    // So test/faults.sh has a disk that's slow from the very first.
    wait(20ms)
    set_disk_fault(:slow(each(11s, 6s)))
    wait(2m)
    expect limit_is(0) and Inverter.set_limit.calls.size == 1
    expect acknowledgements() == ["issue 1, limit 0"]
    expect logged(process, ["work"]) == ["failing set-limit", "recovered set-limit", "applied"]
  })
}

test "a control file that hangs is logged, doesn't hold up a stop, and is checked once it answers" {
  on_site(() => {
    send("a", 1, 0)
    process = start_command(arguments)
    expect limit_becomes(0) and limit_stays(0)
    set_disk_fault(:stalled("limit"))
    wait(10s)
    expect logged(process, ["work"]) == ["applied", "failing check-limit"]

    if each("stop", "answer") == "stop" {
      process.signal(:term)
      expect process.wait_for_exit(3s) == 0
    } else {
      set_disk_fault(:ok)
      write_file("limit", "9000\n")
      expect limit_becomes(0)
    }
  })
}

test "while reads of the control file hang, repeats, a new issue and a window's end are on time" {
  on_site(program: main_with_slow_reads, () => {
    end = Clock.now().round_down(1s) + 18s
    send("a", 1, 4000, from: -48h, until: 18s)
    _ = start_acknowledged(repeating)
    set_read_time(100s)
    wait(13s)
    times = applied_times()
    expect is_on_time(times[0], times[1]) and is_on_time(times[1], times[2])

    if each("issue", "end") == "issue" {
      send("b", 2, 0)
      expect becomes_true(2s, () => limit_is(0) and acknowledgements().last() == "issue 2, limit 0")
    } else {
      wait(end - Clock.now())
      expect limit_becomes(1500)
    }
  })
}

test "however slow its reads are, and whatever is due, the control file is written on time" {
  on_site(program: main_with_slow_reads, () => {
    due = each("start", "new issue", "window", "late reading", "kept window", "retry")
    edge = Clock.now().round_down(1s) + 12s
    if due == "kept window" { keep_in_store(0, from: 12s) }
    if due == "window" { send("a", 1, 0, from: 12s) }
    if due == "start" or due == "late reading" { send("a", 1, 0) }
    if due == "late reading" or due == "kept window" {
      write_file("drop/slow", "junk")
      set_disk_fault(:stalled("drop/slow"))
    }

    write_file("limit", "1000\n")
    read_time = each(400ms, 950ms, 1500ms, 20s, 1h)
    if due == "start" { set_read_time(read_time) }
    _ = start_command(with_store)
    if due == "start" {
      expect becomes_true(200ms, () => limit_is(0))
      return
    }

    wait(edge - 4500ms - Clock.now())
    set_read_time(read_time)
    if due == "retry" {
      set_disk_fault(:full)
      send("a", 1, 0)
    }

    wait(edge - 10ms - Clock.now())
    expect not limit_is(0)
    if due == "new issue" { send("a", 1, 0) }
    if due == "late reading" or due == "retry" { set_disk_fault(:ok) }

    // A write is tried again each second, and the simulator takes as long to resume a stalled call.
    time = if due == "late reading" or due == "retry" { 1200ms } else { 200ms }
    expect becomes_true(time, () => limit_is(0))
  })
}

test "reads of the control file that hang don't pile up, even while its writes fail" {
  on_site(program: main_with_slow_reads, () => {
    process = start_acknowledged(arguments)
    set_read_time(1h)
    if each(true, false) {
      set_disk_fault(:full)
      send("a", 1, 0)
    }

    earlier = count_control_reads()
    wait(25s)  // The library gives up on a read after 30.
    expect 1 <= count_control_reads() - earlier <= 2
    expect count_logged(process, ["work"], "failing check-limit") == 1
  })
}
