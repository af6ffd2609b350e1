// A store that turns up during a run, and telling that from damage to the follower's own.
import file_details
import io
import server/scenarios {
  HostProcess, becomes_true, consistently, power_loss, read_file_bytes, set_disk_fault,
  start_command, wait, write_file,
}
import ../applying { Inverter }
import ../envelopes { Issue }
import ./site {
  acknowledgements, cancel, count_logged, crash, empty, limit_becomes, limit_is, limit_stays,
  on_site, receipts, receipts_become, send, with_store,
}

with scenarios

// Puts the folder in the store's place, as a mount would.
fn mount_store(folder: Str) {
  io.rename("store", "hidden")
  io.rename("./{folder}", "store")
}

// Leaves issue 1 (0 W) and a cancellation of issue 9 in the store `real`, each with its receipt,
// and starts again with an empty folder in its place.
fn start_without_real_store() -> HostProcess {
  send("a", 1, 0)
  cancel("b", 9)
  first = start_command(with_store)
  expect receipts_become(["canceled 9", "kept 1"])
  first.signal(:term)
  expect first.wait_for_exit(1s) == 0
  empty("drop")

  io.rename("store", "real")
  io.make_folders("store")
  process = start_command(with_store)
  expect limit_becomes(1500)
  process
}

// Only the store can tell a new follower of issue 1, the cancellation of 9, and these others.
fn check_remembered(others: [Issue]) {
  empty("drop")
  _ = start_command(with_store)
  send("canceled", 9, 9000)
  wait(1s)
  for issue in reverse others {
    expect acknowledgements().last() == "issue {issue}, limit {issue * 100}"
    cancel("{issue}", issue)
    wait(1s)
  }

  expect acknowledgements().last() == "issue 1, limit 0"
  expect receipts().filter(line => line.starts_with("kept"))
    == ["kept 1"] + others.map(issue => "kept {issue}")
}

test "a store that turns up after the start counts, along with all that's been kept since" {
  on_site(() => {
    process = start_without_real_store()
    begins = Clock.now().round_down(1s) + 1m
    send("c", 3, 2000, from: 1m, until: 48h)
    expect receipts_become(["canceled 9", "kept 1", "kept 3"])
    empty("drop")

    mount_store("real")
    expect becomes_true(5s, () => limit_is(0))
    send("d", 9, 9000)
    expect limit_stays(0)
    crash(process)
    _ = start_command(with_store)
    wait(begins - 10ms - Clock.now())
    expect limit_is(0) and limit_becomes(2000)
    expect Inverter.set_limit(limit: 9000) never called
    expect receipts() == ["canceled 9", "kept 1", "kept 3"]
  })
}

test "however and whenever a store turns up, nothing that has a receipt is forgotten" {
  on_site(() => {
    process = start_without_real_store()
    var others = List<Issue>()
    if each(true, false) {
      send("c", 2, 200)
      others.push(2)
      wait(1500ms)
    }

    // It turns up before a save, during either of its writes, or with none due.
    save_began = each(none, some(0ms), some(400ms), some(800ms), some(1400ms))
    if save_began is some(time) {
      set_disk_fault(:slow(300ms), optional: true)
      send("d", 3, 300)
      others.push(3)
      wait(time)
    }

    match each("mounted", "moved", "copied") {
      "mounted" => mount_store("real")
      "moved" => io.rename("real/kept.bin", "store/kept.bin", durable: false)
      else =>
        write_file("store/kept.bin", read_file_bytes("real/kept.bin") else panic("it's saved"))
    }

    set_disk_fault(:ok)
    if each("stop", "crash") == "stop" {
      process.signal(:term)
      expect process.wait_for_exit(5s) == 0
      if others.is_empty() { expect limit_is(0) }
    } else {
      wait(5s)
      io.sync("store")  // Or the power cut would undo the move itself.
      power_loss()
    }

    check_remembered(others)
  })
}

test "an envelope that's read before its store turns up gets a second receipt, and no third" {
  on_site(() => {
    send("a", 1, 0)
    first = start_command(with_store)
    expect receipts_become(["kept 1"])
    first.signal(:term)
    expect first.wait_for_exit(1s) == 0

    io.rename("store", "real")
    io.make_folders("store")
    second = start_command(with_store)
    expect receipts_become(["kept 1", "kept 1"])

    mount_store("real")
    expect consistently(5s, () => limit_is(0))
    second.signal(:term)
    expect second.wait_for_exit(1s) == 0

    _ = start_command(with_store)
    expect limit_stays(0) and receipts() == ["kept 1", "kept 1"]
    expect Inverter.set_limit.calls.all(call => call.args.limit == 0)
  })
}

test "a store that turns up is left untouched while it can't be read, and nothing is raised" {
  on_site(() => {
    process = start_without_real_store()
    var others = List<Issue>()
    if each(true, false) {
      send("c", 2, 200)
      others.push(2)
      wait(1500ms)
    }

    whole = read_file_bytes("real/kept.bin") else panic("it's saved")
    fault = each("cut short", "no access", "hangs")
    if fault == "cut short" { write_file("real/kept.bin", whole[..whole.size / 2]) }
    if fault == "no access" { file_details.chmod("real/kept.bin", 0) }
    before = read_file_bytes("real/kept.bin")
    mount_store("real")
    if fault == "hangs" { set_disk_fault(:stalled("store/kept.bin")) }
    send("d", 3, 300)
    expect limit_becomes(300)
    wait(7s)
    expect read_file_bytes("store/kept.bin") == before and receipts().size == 2 + others.size
    expect count_logged(process, [], "failing") == 1

    // One that can't even be looked up can't be told from the follower's own.
    if fault != "hangs" {
      send("e", 9, 9000)
      expect limit_becomes(1500) and limit_stays(1500)
    }

    set_disk_fault(:ok)
    file_details.chmod("store/kept.bin", 0x1a4)
    write_file("store/kept.bin", whole)
    wait(5s)
    expect limit_is(300) and Inverter.set_limit(limit: 9000) never called
    crash(process)
    check_remembered(others + [3])
  })
}

test "an empty disk that turns up gets what's been kept since the start" {
  on_site(() => {
    send("a", 1, 0)
    cancel("b", 9)
    process = start_command(with_store)
    expect receipts_become(["canceled 9", "kept 1"])
    wait(1s)
    io.make_folders("new")
    mount_store("new")
    wait(5s)
    crash(process)
    check_remembered([])
  })
}

test "a store that's emptied, damaged or unreadable during a run is rewritten by the next save" {
  on_site(() => {
    send("a", 1, 0)
    cancel("b", 9)
    process = start_command(with_store)
    expect receipts_become(["canceled 9", "kept 1"])
    wait(1s)
    match each("emptied", "removed", "cut short", "garbled", "junk moved in", "unreadable") {
      "emptied" => empty("store")
      "removed" => io.remove_tree("store")
      "cut short" => write_file("store/kept.bin", "")
      "garbled" => write_file("store/kept.bin", "junk".repeat(20))
      "junk moved in" => io.save("store/kept.bin", "junk")
      else => file_details.chmod("store/kept.bin", 0x80)
    }

    wait(each(0s, 3s))
    send("c", 2, 200)
    expect receipts_become(["canceled 9", "kept 1", "kept 2"])
    wait(1s)
    expect count_logged(process, [], "failing") == 0
    crash(process)
    file_details.chmod("store/kept.bin", 0x1a4)
    check_remembered([2])
  })
}
