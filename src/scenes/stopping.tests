// What a stop leaves in the control file, what it waits for, and its exit code.
import server/scenarios { main_host, read_file, set_disk_fault, start_command, wait, write_file }
import ./site {
  acknowledgements, arguments, each_outside_change, envelope_file, fail_calls, limit_becomes,
  limit_is, limit_stays, logged, on_site, send, set_control_file, wait_until_mid_second,
}

with scenarios

// The lowest of three limits.

test "a stop lowers a high limit to the fixed one, and acknowledges that" {
  on_site(() => {
    send("a", 1, 9000)
    process = start_command(arguments)
    expect limit_becomes(9000)
    process.signal(each(:term, :int, :hup))
    expect process.wait_for_exit(1s) == 0 and limit_is(1500)
    expect acknowledgements().sorted() == ["fixed, limit 1500", "issue 1, limit 9000"]
  })
}

test "a stop leaves a low limit in force" {
  on_site(() => {
    send("a", 1, 0)
    process = start_command(arguments)
    expect limit_becomes(0)
    process.signal(:term)
    expect process.wait_for_exit(1s) == 0 and limit_is(0)
    expect acknowledgements() == ["issue 1, limit 0"]
  })
}

test "a stop lowers an outside limit that's higher, and leaves one that's lower" {
  on_site(() => {
    send("a", 1, 1000)
    process = start_command(arguments)
    expect limit_becomes(1000)
    wait_until_mid_second()
    (outside, left) = each((9000, 1000), (0, 0))
    write_file("limit", "{outside}\n")
    wait(20ms)
    process.signal(:term)
    expect process.wait_for_exit(1s) == 0 and limit_is(left)
  })
}

test "whatever a stop finds in the control file, it leaves the lowest of the three limits" {
  on_site(() => {
    limit = each(0, 1000, 9000)
    send("a", 1, limit)
    process = start_command(arguments)
    expect limit_becomes(limit)
    wait_until_mid_second()
    (contents, found) = each_outside_change()
    set_control_file(contents)
    process.signal(:term)
    expect process.wait_for_exit(1s) == 0

    allowed = min(limit, 1500)
    if found is some(lower) and lower < allowed {
      expect read_file("limit") == contents and acknowledgements().size == 1
    } else {
      expect limit_is(allowed)
    }
  })
}

// An envelope that has just arrived.

test "a stop counts an envelope that has just arrived, but only to lower the limit" {
  on_site(() => {
    send("a", 1, 1000)
    process = start_command(arguments)
    expect limit_becomes(1000) and limit_stays(1000)
    limit = each(0, 1200)
    send("b", 2, limit)
    wait(20ms)
    process.signal(:term)
    expect process.wait_for_exit(1s) == 0 and limit_is(min(limit, 1000))
    expect acknowledgements().join("; ")
      == if limit == 0 { "issue 1, limit 1000; issue 2, limit 0" } else { "issue 1, limit 1000" }
  })
}

test "however and whenever an envelope arrives before a stop, the limit that's left is within it" {
  on_site(() => {
    earlier = each(1000, 9000)
    send("a", 1, earlier)
    process = start_command(arguments)
    wait(each(20ms, 2s))  // The first reading is still under way, or long over.
    match each("new", "in place", "deep", "unreported", "busy") {
      "new" => send("b", 2, 500)
      "in place" => send("a", 2, 500)
      "deep" => send("2027/01/b", 2, 500)
      "unreported" => {
        envelope = envelope_file(2, 500)
        main_host().edit_disk(disk => { disk.files["drop/b"] = envelope.bytes })
      }
      else => {
        for _ in 0..8 {
          write_file("drop/download", "more")
          wait(20ms)
        }

        send("b", 2, 500)
      }
    }

    wait(each(0ms, 20ms, 55ms, 110ms))
    process.signal(:term)
    expect process.wait_for_exit(1s) == 0 and limit_is(500)
    expect acknowledgements().last() == "issue 2, limit 500"
  })
}

test "whichever calls to the disk fail during a stop, it counts an envelope that has just arrived" {
  on_site(() => {
    send("a", 1, 1000)
    process = start_command(arguments)
    expect limit_becomes(1000) and limit_stays(1000)
    send("b", 2, 0)
    failing = [each(0..30)] + List.filled(each(0, 3), 0)
    fail_calls(failing)
    process.signal(:term)
    expect process.wait_for_exit(10s) == 0
    fail_calls([])
    expect limit_is(0) and acknowledgements() == ["issue 1, limit 1000", "issue 2, limit 0"]
  })
}

test "a stop lowers the limit at once, and then waits up to 5 seconds for its reading" {
  on_site(() => {
    send("a", 1, 9000)
    process = start_command(arguments)
    expect limit_becomes(9000) and limit_stays(9000)
    set_disk_fault(:stalled("drop/a"))
    send("b", 2, 0)
    wait(each(0ms, 1s))
    process.signal(:term)
    wait(100ms)
    expect limit_is(1500)

    // The simulator takes up to a second to resume a stalled call.
    wait(3500ms)
    is_in_time = each(true, false)
    if is_in_time { set_disk_fault(:ok) }
    expect process.wait_for_exit(1600ms) == 0 and limit_is(if is_in_time { 0 } else { 1500 })
    expect logged(process, ["work"]).has("failing last-reading") == not is_in_time
  })
}

test "a stop while the folder is being read leaves a low limit in force" {
  on_site(() => {
    send("a", 1, 0)
    process = start_command(arguments)
    expect limit_becomes(0) and limit_stays(0)
    for _ in 0..each(1..10) {
      write_file("drop/download", "more")
      wait(20ms)
    }

    process.signal(:term)
    expect process.wait_for_exit(1s) == 0 and limit_is(0)
    expect acknowledgements() == ["issue 1, limit 0"]
  })
}

// A stop just after the start.

test "a stop just after a crash and a restart leaves the lower limit too" {
  on_site(() => {
    limit = each(0, 9000)
    send("a", 1, limit)
    write_file("limit", "{limit}\n")
    process = start_command(arguments)
    wait(each(10ms, 100ms))
    process.signal(:term)
    expect process.wait_for_exit(1s) == 0 and limit_is(min(limit, 1500))
  })
}

test "a stop during the first reading never raises the limit, even for a moment" {
  on_site(() => {
    send("a", 1, 9000)
    write_file("limit", "1500\n")
    set_disk_fault(:stalled("drop/a"))
    process = start_command(arguments)
    wait(1s)
    process.signal(:term)
    wait(1s)
    set_disk_fault(:ok)
    expect process.wait_for_exit(2s) == 0 and acknowledgements() == ["fixed, limit 1500"]
  })
}

test "a stop lowers an old high limit while the first reading hangs" {
  on_site(() => {
    write_file("limit", "9000\n")
    send("a", 1, 4000)
    set_disk_fault(:stalled("drop/a"))
    process = start_command(arguments)
    wait(1s)
    process.signal(:term)
    wait(2s)
    expect limit_is(1500) and acknowledgements() == ["fixed, limit 1500"]
    expect process.wait_for_exit(5s) == 0
  })
}
