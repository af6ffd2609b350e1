// These tests run the real main on a simulated machine.
import io
import server/scenarios {
  becomes_true, move_clock, remove_file, set_disk_fault, start_command, wait, write_file,
}
import ./scenes/site {
  acknowledgements, allow_all, applied_times, arguments, cancel, count_becomes, crash, deny, empty,
  envelope_file, is_on_time, limit_is, logged, on_site, outbox_files, receipts, receipts_become,
  repeating, send, start_acknowledged, with_store,
}

// With so few values, steps often name the same file, issues tie and windows overlap.
type Few = Int where 0 <= it <= 3
data Sent { issue: Few, delay: Few, length: Few, kilowatts: Few, is_finished: Bool }

type Step =
  | send(file: Few, Sent)
  | cancel(file: Few, issue: Few, is_finished: Bool)
  | withdraw(file: Few)
  | restart
  | idle

type Steps = List<Step> where it.size <= 10

// What a file with its closing line says, with its window in rounds.
type Said = window(issue: Few, first: Int, last: Int, limit: Watts) | cancel(Few)

// The spec's rule, for what's in the drop folder or, with a store, for what has been kept.
fn model_limit(counted: [Said], round: Int) -> Watts {
  covering = counted.filter_map(said => {
    :window(issue, first, last, limit) = said else return none
    if first <= round <= last and not counted.has(:cancel(issue)) {
      some((issue, limit))
    } else {
      none
    }
  })

  highest = covering.map(((issue, _)) => issue).max() else return 1500
  limits = covering.filter(((issue, _)) => issue == highest).map(((_, limit)) => limit)
  limits.min() else panic("one of them has the highest issue")
}

fn model_receipt(said: Said) -> Text {
  match said {
    :window(issue, _, _, _) => "kept {issue}"
    :cancel(issue) => "canceled {issue}"
  }
}

// The latest acknowledgement is of `limit`, and isn't overdue. Each repeat says what the one before
// it said, and is neither early nor late.
fn check_repeats(limit: Watts, interval: Duration) {
  paths = outbox_files(".ack")
  (texts, times) = (acknowledgements(), applied_times())
  expect texts[texts.size - 1].ends_with("limit {limit}")
  expect Clock.now() - times[times.size - 1] <= interval + 1s
  for at, path in paths {
    if path.contains("-repeat-") {
      expect texts[at] == texts[at - 1] and interval <= times[at] - times[at - 1] <= interval + 1s
    }
  }
}

fn check_against_model(steps: Steps, has_store: Bool, repeat: Int? = none) {
  var command: Text = if has_store { with_store } else { arguments }
  if repeat is some(seconds) { command.add(" --repeat {seconds}") }
  var files = Map<Int, Said?>(), counted = List<Said>(), process = start_command(command)
  for round, step in steps {
    wait(Clock.now().round_down(1s) + 1100ms - Clock.now())  // Each round is one second.
    match step {
      :send(file, sent) => {
        (from, limit) = (1s * sent.delay, sent.kilowatts * 1000)
        text = envelope_file(sent.issue, limit, from, until: from + 1s * (sent.length + 1))
        write_file("drop/{file}", if sent.is_finished { text } else { text.trim_suffix("end\n") })
        said = Said.window(sent.issue, round + sent.delay, round + sent.delay + sent.length, limit)
        files[file] = if sent.is_finished { some(said) } else { none }
      }
      :cancel(file, issue, is_finished) => {
        write_file("drop/{file}", "cancel {issue}\n{if is_finished { "end\n" } else { "" }}")
        files[file] = if is_finished { some(:cancel(issue)) } else { none }
      }
      :withdraw(file) => if files.swap_remove(file) is not none { remove_file("drop/{file}") }
      :restart => {
        crash(process)
        process = start_command(command)
      }
      :idle => {}
    }

    if not has_store { counted.clear() }
    for said in files.values().filter_map(said => said) {
      if not (said is :window(issue, _, _, _) and counted.has(:cancel(issue))) {
        counted.push_unique(said)
      }
    }

    // The watch reports an emptied folder 200 ms late, and then it takes two readings.
    wait(if step is :withdraw(_) and files.is_empty() { 400ms } else { 300ms })
    expect limit_is(model_limit(counted, round))
    if repeat is some(seconds) { check_repeats(model_limit(counted, round), 1s * seconds) }
  }

  wait(100ms)
  process.signal(:term)
  expect process.wait_for_exit(1s) == 0
  expect limit_is(min(model_limit(counted, steps.size - 1), 1500))
  expect receipts() == if has_store { counted.map(model_receipt).sorted() } else { [] }
}

test "the control file matches a simple model, up to and after a stop" (steps: Steps)
    with scenarios {
  on_site(() => check_against_model(steps, has_store: false))
}

test "with a store, the control file and the receipts match a simple model" (steps: Steps)
    with scenarios {
  on_site(() => check_against_model(steps, has_store: true))
}

test "an envelope or the fixed limit is acknowledged again, with no write and no log line"
    with scenarios {
  on_site(() => {
    (text, line) = each(("issue 1, limit 4000", "applied"), ("fixed, limit 1500", "fallback"))
    if line == "applied" { send("a", 1, 4000) }
    process = start_acknowledged(repeating)
    written = io.stat("limit")
    wait(13s)
    expect acknowledgements() == [text, text, text]
    times = applied_times()
    expect is_on_time(times[0], times[1]) and is_on_time(times[1], times[2])
    expect logged(process, ["work"]) == [line]
    expect written is not none and io.stat("limit") == written

    // A write would have shown.
    write_file("limit", "0\n")
    expect count_becomes(4, 1200ms) and io.stat("limit") != written
  })
}

test "without --repeat, nothing is repeated" with scenarios {
  on_site(() => {
    _ = start_acknowledged(arguments)
    wait(13s)
    expect acknowledgements() == ["fixed, limit 1500"]
  })
}

test "a change starts the count again, and a receipt doesn't" with scenarios {
  on_site(() => {
    send("a", 1, 4000)
    _ = start_acknowledged("{repeating} --store store")
    wait(2s)
    send("b", 2, 0)
    expect count_becomes(2, 1s)
    wait(3s)
    send("c", 3, 9000, from: 24h, until: 25h)
    expect receipts_become(["kept 1", "kept 2", "kept 3"]) and count_becomes(3, 3s)
    expect acknowledgements() == ["issue 1, limit 4000", "issue 2, limit 0", "issue 2, limit 0"]
    expect is_on_time(applied_times()[1], applied_times()[2])
  })
}

test "setting the clock neither brings a repeat nor delays one" with scenarios {
  on_site(() => {
    send("a", 1, 4000, from: -48h, until: 48h)
    _ = start_acknowledged(repeating)
    first = applied_times()[0]
    empty("outbox")
    wait(1s)
    jump = each(1h, -1h)
    move_clock(jump)
    expect count_becomes(1, 5s) and acknowledgements() == ["issue 1, limit 4000"]
    expect is_on_time(first + jump, Clock.now()) and is_on_time(first + jump, applied_times()[0])
  })
}

test "repeats don't pile up while the outbox fails or hangs, and one is due when it's back"
    with scenarios {
  on_site(() => {
    send("a", 1, 4000)
    _ = start_acknowledged(repeating)
    wait(1s)
    if each("fails", "hangs") == "fails" {
      deny("outbox")
    } else {
      set_disk_fault(:stalled("outbox"))
    }

    wait(30s)
    back = Clock.now()
    allow_all()
    set_disk_fault(:ok)
    wait(3s)
    expect acknowledgements() == List.filled(3, "issue 1, limit 4000")
    times = applied_times()
    expect is_on_time(times[0], times[1]) and times[2] > back
  })
}

test "repeats end when a stop begins" with scenarios {
  on_site(() => {
    send("a", 1, 1000)
    process = start_acknowledged(repeating)
    wait(3s)
    set_disk_fault(:stalled("drop/a"))
    process.signal(:term)
    expect process.wait_for_exit(4s) is none
    set_disk_fault(:ok)
    expect process.wait_for_exit(2s) == 0 and limit_is(1000)
    expect acknowledgements() == ["issue 1, limit 1000"]
  })
}

test "the shortest and the longest --repeat are accepted" with scenarios {
  on_site(() => {
    (seconds, count) = each((1, 4), (86_400, 1))
    process = start_acknowledged("{arguments} --repeat {seconds}")
    wait(3500ms)
    process.signal(:term)
    expect process.wait_for_exit(1s) == 0 and acknowledgements().size == count
  })
}

test "a restored limit starts the count again" with scenarios {
  on_site(() => {
    _ = start_acknowledged(repeating)
    wait(3s)
    remove_file("limit")
    expect count_becomes(2, 1200ms) and count_becomes(3, 6s)
    expect is_on_time(applied_times()[1], applied_times()[2])
  })
}

test "a repeat doesn't replace an acknowledgement that had the same time" with scenarios {
  on_site(() => {
    _ = start_acknowledged(repeating)
    for count in 2..=4 {
      move_clock(-5s)
      expect count_becomes(count, 6s)
    }
  })
}

test "repeats are on time while the control file can't be read, or the folder or the store hangs"
    with scenarios {
  on_site(() => {
    send("a", 1, 4000)
    _ = start_acknowledged("{repeating} --store store")
    match each("denied", "limit", "drop", "store") {
      "denied" => deny("limit")
      stalled => set_disk_fault(:stalled(stalled))
    }

    send("b", 2, 0, from: 24h, until: 25h)
    wait(13s)
    expect acknowledgements() == List.filled(3, "issue 1, limit 4000")
    times = applied_times()
    expect is_on_time(times[0], times[1]) and is_on_time(times[1], times[2])
  })
}

test "neither limit is repeated while a new one can't reach the control file" with scenarios {
  on_site(() => {
    send("a", 1, 4000)
    write_file("inv/limit", "")
    _ = start_acknowledged(repeating.replace("--control limit", "--control inv/limit"))
    if each("fails", "hangs") == "fails" {
      deny("inv/limit")
    } else {
      set_disk_fault(:stalled("inv"))
    }

    wait(3s)
    send("b", 2, 0)
    wait(10s)
    expect acknowledgements() == ["issue 1, limit 4000"]

    allow_all()
    set_disk_fault(:ok)
    wait(8s)
    expect acknowledgements() == ["issue 1, limit 4000", "issue 2, limit 0", "issue 2, limit 0"]
  })
}

test "a window that ends as a repeat falls due isn't repeated after its end" with scenarios {
  on_site(() => {
    send("a", 1, 4000, from: 2s, until: 7s)
    _ = start_acknowledged(repeating)
    wait(8s)
    expect acknowledgements() == ["fixed, limit 1500", "issue 1, limit 4000", "fixed, limit 1500"]
  })
}

test "repeats only begin once the drop folder has been read" with scenarios {
  on_site(() => {
    write_file("drop/slow", "junk")
    set_disk_fault(:stalled("drop/slow"))
    _ = start_command(repeating)
    wait(20s)
    expect acknowledgements() == ["fixed, limit 1500"]
    set_disk_fault(:ok)
    wait(2s)
    expect acknowledgements() == ["fixed, limit 1500", "fixed, limit 1500"]
  })
}

test "while a repeat waits for the outbox, a new limit is written, and is acknowledged after it"
    with scenarios {
  on_site(() => {
    _ = start_acknowledged(repeating)
    set_disk_fault(:stalled("outbox"))
    wait(7s)
    send("a", 1, 0)
    expect becomes_true(200ms, () => limit_is(0))
    wait(12s)
    set_disk_fault(:ok)
    wait(3s)
    expect acknowledgements()
      == ["fixed, limit 1500", "fixed, limit 1500", "issue 1, limit 0", "issue 1, limit 0"]
  })
}

test "whatever fails, only the latest acknowledgement is repeated, and its limit was written"
    with scenarios {
  set_time_limit(120s)
  on_site(() => {
    send("a", 1, 4000, from: -48h, until: 48h)
    simulate(() => {
      process = start_command("{arguments} --repeat 1")
      wait(1050ms)
      send("b", 2, 0, from: -48h, until: 48h)
      wait(1500ms)
      process.signal(:kill)
      _ = process.wait_for_exit(1m)
    })

    _ = start_command("{arguments} --repeat 1")
    wait(2s)
    expect before Outbox.send(sent) {
      Inverter.set_limit(limit: sent.choice.limit()) returned :done
    }

    sent = Outbox.send.calls.map(call => call.args.acknowledgement)
    expect sent.last() is some(latest) and latest.repeat is not none
    for at, next in sent {
      if next.repeat is not none { expect sent[at - 1].choice == next.choice }
    }
  })
}

test "with repeats, the control file and the outbox match a simple model" (
  steps: Steps,
  has_store: Bool,
  extra_seconds: Few,
) with scenarios {
  on_site(() => check_against_model(steps, has_store, repeat: 1 + extra_seconds))
}
