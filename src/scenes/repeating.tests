// When an acknowledgement is repeated, and when it isn't.
import io
import server/scenarios {
  becomes_true, move_clock, remove_file, set_disk_fault, start_command, wait, write_file,
}
import ../applying { Inverter }
import ../outbox { Outbox }
import ./site {
  acknowledgements, allow_all, applied_times, arguments, count_becomes, deny, empty, is_on_time,
  limit_is, logged, main_with_slow_reads, on_site, outbox_files, receipts_become, repeating, send,
  set_read_time, start_acknowledged,
}

with scenarios

test "an envelope or the fixed limit is acknowledged again, with no write and no log line" {
  on_site(() => {
    (text, line) = each(("issue 1, limit 4000", "applied"), ("fixed, limit 1500", "fallback"))
    if line == "applied" { send("a", 1, 4000) }
    process = start_acknowledged(repeating)
    written = io.stat("limit")
    wait(13s)
    expect acknowledgements() == [text, text, text]
    times = applied_times()
    expect is_on_time(times[0], times[1]) and is_on_time(times[1], times[2])
    expect logged(process, ["work"]) == [line]
    expect written is not none and io.stat("limit") == written

    // A write would have shown.
    write_file("limit", "0\n")
    expect count_becomes(4, 1200ms) and io.stat("limit") != written
  })
}

test "without --repeat, nothing is repeated" {
  on_site(() => {
    _ = start_acknowledged(arguments)
    wait(13s)
    expect acknowledgements() == ["fixed, limit 1500"]
  })
}

test "the shortest and the longest --repeat are accepted" {
  on_site(() => {
    (seconds, count) = each((1, 4), (86_400, 1))
    process = start_acknowledged("{arguments} --repeat {seconds}")
    wait(3500ms)
    process.signal(:term)
    expect process.wait_for_exit(1s) == 0 and acknowledgements().size == count
  })
}

test "a change starts the count again, and a receipt doesn't" {
  on_site(() => {
    send("a", 1, 4000)
    _ = start_acknowledged("{repeating} --store store")
    wait(2s)
    send("b", 2, 0)
    expect count_becomes(2, 1s)
    wait(3s)
    send("c", 3, 9000, from: 24h, until: 25h)
    expect receipts_become(["kept 1", "kept 2", "kept 3"]) and count_becomes(3, 3s)
    expect acknowledgements() == ["issue 1, limit 4000", "issue 2, limit 0", "issue 2, limit 0"]
    expect is_on_time(applied_times()[1], applied_times()[2])
  })
}

test "a restored limit starts the count again" {
  on_site(() => {
    _ = start_acknowledged(repeating)
    wait(3s)
    remove_file("limit")
    expect count_becomes(2, 1200ms) and count_becomes(3, 6s)
    expect is_on_time(applied_times()[1], applied_times()[2])
  })
}

test "setting the clock neither brings a repeat nor delays one" {
  on_site(() => {
    send("a", 1, 4000, from: -48h, until: 48h)
    _ = start_acknowledged(repeating)
    first = applied_times()[0]
    empty("outbox")
    wait(1s)
    jump = each(1h, -1h)
    move_clock(jump)
    expect count_becomes(1, 5s) and acknowledgements() == ["issue 1, limit 4000"]
    expect is_on_time(first + jump, Clock.now()) and is_on_time(first + jump, applied_times()[0])
  })
}

test "a repeat doesn't replace an acknowledgement that had the same time" {
  on_site(() => {
    _ = start_acknowledged(repeating)
    for count in 2..=4 {
      move_clock(-5s)
      expect count_becomes(count, 6s)
    }
  })
}

test "a window that ends as a repeat falls due isn't repeated after its end" {
  on_site(() => {
    send("a", 1, 4000, from: 2s, until: 7s)
    _ = start_acknowledged(repeating)
    wait(8s)
    expect acknowledgements() == ["fixed, limit 1500", "issue 1, limit 4000", "fixed, limit 1500"]
  })
}

test "a repeat that a window's end puts off is on time afterward, despite slow reads" {
  on_site(program: main_with_slow_reads, () => {
    start = Clock.now().round_down(1s)
    send("a", 1, 4000, from: 2s, until: 7s)
    _ = start_command(repeating)
    wait(3500ms)
    set_read_time(400ms)
    wait(start + 14s - Clock.now())
    expect acknowledgements()
      == ["fixed, limit 1500", "issue 1, limit 4000", "fixed, limit 1500", "fixed, limit 1500"]
    expect outbox_files(".ack")[3].contains("-repeat-")
    expect is_on_time(applied_times()[2], applied_times()[3])
  })
}

test "repeats only begin once the drop folder has been read" {
  on_site(() => {
    write_file("drop/slow", "junk")
    set_disk_fault(:stalled("drop/slow"))
    _ = start_command(repeating)
    wait(20s)
    expect acknowledgements() == ["fixed, limit 1500"]
    set_disk_fault(:ok)
    wait(2s)
    expect acknowledgements() == ["fixed, limit 1500", "fixed, limit 1500"]
  })
}

test "repeats end when a stop begins" {
  on_site(() => {
    send("a", 1, 1000)
    process = start_acknowledged(repeating)
    wait(3s)
    set_disk_fault(:stalled("drop/a"))
    process.signal(:term)
    expect process.wait_for_exit(4s) is none
    set_disk_fault(:ok)
    expect process.wait_for_exit(2s) == 0 and limit_is(1000)
    expect acknowledgements() == ["issue 1, limit 1000"]
  })
}

test "repeats don't pile up while the outbox fails or hangs, and one is due when it's back" {
  on_site(() => {
    send("a", 1, 4000)
    _ = start_acknowledged(repeating)
    wait(1s)
    if each("fails", "hangs") == "fails" {
      deny("outbox")
    } else {
      set_disk_fault(:stalled("outbox"))
    }

    wait(30s)
    back = Clock.now()
    allow_all()
    set_disk_fault(:ok)
    wait(3s)
    expect acknowledgements() == List.filled(3, "issue 1, limit 4000")
    times = applied_times()
    expect is_on_time(times[0], times[1]) and times[2] > back
  })
}

test "while a repeat waits for the outbox, a new limit is written, and is acknowledged after it" {
  on_site(() => {
    _ = start_acknowledged(repeating)
    set_disk_fault(:stalled("outbox"))
    wait(7s)
    send("a", 1, 0)
    expect becomes_true(200ms, () => limit_is(0))
    wait(12s)
    set_disk_fault(:ok)
    wait(3s)
    expect acknowledgements()
      == ["fixed, limit 1500", "fixed, limit 1500", "issue 1, limit 0", "issue 1, limit 0"]
  })
}

test "repeats are on time while the control file can't be read, or the folder or the store hangs" {
  on_site(() => {
    send("a", 1, 4000)
    _ = start_acknowledged("{repeating} --store store")
    match each("denied", "limit", "drop", "store") {
      "denied" => deny("limit")
      stalled => set_disk_fault(:stalled(stalled))
    }

    send("b", 2, 0, from: 24h, until: 25h)
    wait(13s)
    expect acknowledgements() == List.filled(3, "issue 1, limit 4000")
    times = applied_times()
    expect is_on_time(times[0], times[1]) and is_on_time(times[1], times[2])
  })
}

test "neither limit is repeated while a new one can't reach the control file" {
  on_site(() => {
    send("a", 1, 4000)
    write_file("inv/limit", "")
    _ = start_acknowledged(repeating.replace("--control limit", "--control inv/limit"))
    if each("fails", "hangs") == "fails" {
      deny("inv/limit")
    } else {
      set_disk_fault(:stalled("inv"))
    }

    wait(3s)
    send("b", 2, 0)
    wait(10s)
    expect acknowledgements() == ["issue 1, limit 4000"]

    allow_all()
    set_disk_fault(:ok)
    wait(8s)
    expect acknowledgements() == ["issue 1, limit 4000", "issue 2, limit 0", "issue 2, limit 0"]
  })
}

test "whatever fails, only the latest acknowledgement is repeated, and its limit was written" {
  set_time_limit(120s)
  on_site(() => {
    send("a", 1, 4000, from: -48h, until: 48h)
    simulate(() => {
      process = start_command("{arguments} --repeat 1")
      wait(1050ms)
      send("b", 2, 0, from: -48h, until: 48h)
      wait(1500ms)
      process.signal(:kill)
      _ = process.wait_for_exit(1m)
    })

    _ = start_command("{arguments} --repeat 1")
    wait(2s)
    expect before Outbox.send(message) {
      message is :acknowledgement(made)
        and Inverter.set_limit(limit: made.choice.limit()) returned :done
    }

    sent = Outbox.send.calls.map(call => {
      :acknowledgement(made) = call.args.message else panic("there's no store")
      made
    })

    expect sent.last() is some(latest) and latest.repeat is not none
    for at, next in sent {
      if next.repeat is not none { expect sent[at - 1].choice == next.choice }
    }
  })
}
