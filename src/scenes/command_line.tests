// Which command lines are refused, where the paths may be, and the lock on the outbox.
import file_details
import io
import server/scenarios {
  CommandResult, becomes_true, main_host, read_file, remove_file, run_command, start_command,
  write_file,
}
import ./site {
  acknowledgements, arguments, limit_becomes, limit_stays, logged, on_site, receipts_become, send,
}

with scenarios

test "a wrong command line changes nothing" {
  wrong = each(
    arguments.replace("1500", "-1"),
    arguments.replace(" --fixed-limit 1500", ""),
    arguments.replace("--control limit", "--control drop/limit"),
    arguments.replace("--outbox outbox", "--outbox drop/outbox"),
    "{arguments} --store drop",
    "{arguments} --store drop/a/store",
    "{arguments} --store outbox",
    "{arguments} --store ./outbox/store",
    "{arguments} --repeat 0",
    "{arguments} --repeat 86401",
    "{arguments} --repeat 1.5",
    "{arguments} --repeat 5m",
    "{arguments} --repeat -5",
    "{arguments} --repeat",
  )
  on_site(() => {
    expect start_command(wrong).wait_for_exit(1s) == 2
    expect main_host().edit_disk(disk => disk.files.is_empty())
  })
}

fn check_refused(paths: Str, message: Str) {
  process = start_command("--drop drop --control limit --fixed-limit 1500 {paths}")
  expect process.wait_for_exit(3s) == 2 and process.stderr() == "follower: {message}\n"
  expect read_file("limit") is none
}

// The simulator can't make these lookups hang, so test/faults.sh does that.
test "each path that's in the wrong place has its message" {
  on_site(() => {
    check_refused("--outbox drop/out", "--control and --outbox have to be outside the drop folder")
    for store in ["", " --store drop/s"] {
      check_refused("--outbox limit/out{store}", "--outbox can't be at or below the control file")
    }

    check_refused(
      "--outbox outbox --store outbox/s",
      "--store has to be outside the drop folder and the outbox",
    )
    check_refused(
      "--outbox outbox --store limit/s",
      "--store can't be at or below the control file",
    )
  })
}

test "a store can't be at or below the control file's path, but may be its folder" {
  on_site(() => {
    store = each("limit", "limit/store", ".")
    process = start_command("{arguments} --store {store}")
    if store == "." {
      send("a", 1, 0)
      expect limit_becomes(0) and receipts_become(["kept 1"])
    } else {
      expect process.wait_for_exit(1s) == 2
      expect main_host().edit_disk(disk => disk.files.is_empty() and not disk.is_folder("limit"))
      expect not main_host().edit_disk(disk => disk.is_folder("outbox"))
    }
  })
}

test "wherever the outbox and the store are, the start is refused or the limit is written" {
  on_site(() => {
    places = ["site", "site/limit", "site/limit/", "./site/limit/a/b", "site/limits", "other"]
    (outbox, store) = (places[each(0..places.size)], places[each(0..places.size)])
    main_host().edit_disk(disk => { disk.folders["site"] = true })
    if each(true, false) { write_file("site/limit", "9000\n") }
    process = start_command(
      "--drop drop --control site/limit --fixed-limit 1500 --outbox {outbox} --store {store}"
    )
    exit_code = process.wait_for_exit(1s)
    expect not main_host().edit_disk(disk => disk.is_folder("site/limit"))
    expect exit_code == 2 or (exit_code is none and read_file("site/limit") == "1500\n")
  })
}

test "the drop folder may be a link that's inside the store's folder" {
  on_site(() => {
    send("a", 1, 0)
    io.make_folders("site")
    file_details.make_symlink("../drop", "site/drop")
    _ = start_command("{arguments.replace("--drop drop", "--drop site/drop")} --store site")
    expect limit_becomes(0) and receipts_become(["kept 1"])
  })
}

test "a second follower refuses to start" {
  on_site(() => {
    _ = start_command(arguments)
    expect limit_becomes(1500)
    expect run_command(arguments.replace("1500", "9"))
      == CommandResult { exit_code: 1, stderr: "follower: another follower is using outbox\n" }
    expect limit_stays(1500)
  })
}

test "a follower that can't make its outbox still sets the limit, and acknowledges it later" {
  on_site(() => {
    write_file("limit", "9000\n")
    send("a", 1, 0)
    write_file("outbox", "a file")
    process = start_command(arguments)
    expect limit_becomes(0) and limit_stays(0)
    expect logged(process, ["work"]).has("failing acknowledge")

    remove_file("outbox")
    expect becomes_true(1200ms, () => acknowledgements() == ["issue 1, limit 0"])
  })
}
