import file_details
import io
import system { Disks, FakeDisk, FakeLog }
import unix { FakeWatch }
import ./choices
import ./envelopes { Issue }

with Fs, Disk, Disks, FileInfo, FileControl = FakeDisk.new(),
  Watch = FakeWatch.new(),
  Log = FakeLog.new()

fn envelope_file(issue: Issue) -> Text {
  "issue {issue}\nfrom 2027-01-07T10:00:00Z\nuntil 2027-01-07T10:30:00Z\nlimit 3500\nend\n"
}

fn deliver(path: Path, issue: Issue) { io.save(path, envelope_file(issue)) }

fn Watcher.issues(self) -> List<Issue> {
  choices.uncanceled(@notices()).map(envelope => envelope.issue).sorted()
}

fn watcher_with_issue_1() -> Watcher {
  io.make_folders("drop")
  deliver("drop/a", 1)
  Watcher.start("drop")
}

// Checks that a change ends the wait early.
fn Watcher.wait_for_change(edit self) {
  began = Clock.monotonic()
  @wait(30s)
  expect clock.since(began) < 1s
}

// Changes the folder every 10 ms, until it's canceled or out of time.
fn keep_downloading() {
  while tasks.sleep(10ms) is :woke { _ = Fs.write("drop/download", "more") }
}

test "files that arrive, change or vanish are noticed at any depth" {
  var watcher = watcher_with_issue_1()
  io.make_folders("drop/2027/01")
  deliver("drop/2027/01/b", 2)
  watcher.wait_for_change()
  expect watcher.issues() == [1, 2]

  deliver("drop/2027/01/b", 3)
  watcher.wait_for_change()
  expect watcher.issues() == [1, 3]

  io.rename("drop/2027", "archive")
  watcher.wait_for_change()
  expect watcher.issues() == [1]
}

test "a change that isn't reported is found after a minute" {
  var watcher = watcher_with_issue_1()
  Fs.files["drop/b"] = envelope_file(2).bytes
  for _ in 0..60 { watcher.wait(1s) }
  expect watcher.issues() == [1]
  watcher.wait(1s)
  expect watcher.issues() == [1, 2]
}

test "a folder that's removed and made again is watched again" {
  var watcher = watcher_with_issue_1()
  io.remove_tree("drop")
  watcher.wait_for_change()
  expect watcher.issues() == []

  io.make_folders("drop")
  watcher.wait(1s)
  deliver("drop/b", 2)
  watcher.wait_for_change()
  expect watcher.issues() == [2]
}

test "with no watches left, the folder is read after each wait" {
  Fs.max_watches = 0
  var watcher = watcher_with_issue_1()
  deliver("drop/b", 2)
  watcher.wait(1s)
  expect watcher.issues() == [1, 2]
  expect Log.lines.count(line => line.contains("failing work=watch-drop-folder")) == 1
}

test "a file that's quickly rewritten in place never drops out" {
  var watcher = watcher_with_issue_1()
  _ = Fs.write("drop/a", [])
  _ = tasks.all(
    () => watcher.wait(1s),
    () => {
      _ = tasks.sleep(10ms)
      _ = Fs.write("drop/a", envelope_file(1))
    },
  )
  expect watcher.issues() == [1] and Log.lines.is_empty()
}

test "a folder that never stops changing doesn't hold up a new envelope" {
  var watcher = watcher_with_issue_1()
  deliver("drop/b", 2)
  tasks.cancel_when(() => watcher.wait_for_change(), keep_downloading)
  expect watcher.issues() == [1, 2]
}

test "an envelope that's renamed at any point while the folder is busy never drops out" {
  var watcher = watcher_with_issue_1()
  rename_after = 2ms * each(0..150)
  tasks.cancel_when(
    () => for _ in 0..2 {
      watcher.wait(1s)
      expect watcher.issues() == [1]
    },
    () => {
      tasks.limit_waits(rename_after, keep_downloading)
      io.rename("drop/a", "drop/b", durable: false) catch _ { panic("the rename works") }
      keep_downloading()
    },
  )
}

test "an envelope that a reading misses is kept, even if its move isn't reported" {
  Fs.max_watches = 0
  var watcher = watcher_with_issue_1()
  deliver("drop/b", 2)
  Fs.read.answer_next(:failed(:missing))  // As if it had moved since it was listed.
  watcher.wait(1s)
  expect watcher.issues() == [1, 2]
}

test "however a reading comes about, one miss never drops an envelope, and two in a row do" {
  Fs.max_watches = each(0, 1)
  var watcher = watcher_with_issue_1()
  if each("a change", "a minute") == "a change" {
    io.save("drop/z", "more")
  } else {
    _ = tasks.sleep(1m)
  }

  misses = each(1, 2)
  Fs.list.answer_next(:ok([]))
  if misses == 2 { Fs.list.answer_next(:ok([])) }
  watcher.wait(1s)
  expect watcher.issues() == if misses == 1 { [1] } else { [] }
}

test "an envelope that's removed at any point while the folder is busy is gone by the next wait" {
  var watcher = watcher_with_issue_1()
  remove_after = 10ms * each(0..30)
  tasks.cancel_when(
    () => {
      while Fs.files.has("drop/a") { watcher.wait(1s) }
      watcher.wait_for_change()
    },
    () => {
      tasks.limit_waits(remove_after, keep_downloading)
      io.remove("drop/a", durable: false) catch _ { panic("the removal works") }
      keep_downloading()
    },
  )
  expect watcher.issues() == []
}

test "a stop at any point in a reading loses no envelope" {
  var watcher = watcher_with_issue_1()
  stop_after = 10ms * each(0..30)
  tasks.cancel_when(() => watcher.wait(1s), () => tasks.limit_waits(stop_after, keep_downloading))
  expect watcher.issues() == [1] and not Log.lines.any(line => line.contains("failing"))
}

test "a stop's reading is only incomplete if it may yet find more" {
  var watcher = watcher_with_issue_1()
  match each("passing error", "denied file", "missing folder") {
    "passing error" => {
      Fs.read.answer_next(:failed(:other))
      expect not watcher.read_at_stop()
    }
    "denied file" => file_details.chmod("drop/a", 0)
    else => io.remove_tree("drop")
  }

  expect watcher.read_at_stop()
}

test "the last change of a burst of any length is picked up by the next wait" {
  var watcher = watcher_with_issue_1()
  burst = 10ms * each(1..60)
  _ = tasks.all(
    () => {
      while not Fs.files.has("drop/b") { watcher.wait(1s) }
    },
    () => {
      tasks.limit_waits(burst, keep_downloading)
      _ = Fs.write("drop/b", envelope_file(2))
    },
  )
  watcher.wait(1s)
  expect watcher.issues() == [1, 2]
}

test "a file that couldn't be read for a moment is read again by the next wait" {
  var watcher = watcher_with_issue_1()
  deliver("drop/0", 2)  // This is read first.
  Fs.read.answer_next(each(:failed(:other), :failed(:too_many), :failed(:changed), :timed_out))
  watcher.wait_for_change()
  expect watcher.issues() == [1]
  watcher.wait(1s)
  expect watcher.issues() == [1, 2]
}

test "whichever calls to the disk fail, no envelope is lost, and the next wait finds a new one" {
  io.make_folders("drop/2027/01")
  deliver("drop/2027/01/b", 2)
  var watcher = watcher_with_issue_1()
  deliver("drop/2027/c", 3)
  Fs.failing_calls = [each(0..30)] + List.filled(each(0, 1, 100), 0)
  watcher.wait_for_change()
  expect watcher.issues() == [1, 2] or watcher.issues() == [1, 2, 3]

  Fs.failing_calls = []
  watcher.wait(1s)
  expect watcher.issues() == [1, 2, 3]
}

test "whatever can't be read keeps its envelopes, and all the others can still be withdrawn" {
  files: List<Text> = ["drop/a", "drop/ab", "drop/b/a", "drop/b/c/a", "drop/bc/a"]
  for issue, file in files { Fs.files[file] = envelope_file(issue).bytes }
  var watcher = Watcher.start("drop")

  unreadable: Path = each("drop", "drop/a", "drop/b", "drop/b/a", "drop/b/c")
  is_hidden = files.map(file => "{file}/".starts_with("{unreadable.display()}/"))
  for issue, file in files {
    if not is_hidden[issue] { _ = Fs.files.swap_remove(file) }
  }

  file_details.chmod(unreadable, 0)
  for _ in 0..130 { watcher.wait(1s) }
  expect watcher.issues() == [0, 1, 2, 3, 4].filter(issue => is_hidden[issue])

  file_details.chmod(unreadable, 0x1c0)
  Fs.files.clear()
  for _ in 0..70 { watcher.wait(1s) }
  expect watcher.issues() == []
}

test "an envelope is dropped when something that isn't one takes its place" {
  var watcher = watcher_with_issue_1()
  io.remove("drop/a")
  match each("link", "folder", "huge", "unfinished") {
    "link" => file_details.make_symlink("../elsewhere", "drop/a")
    "folder" => io.make_folders("drop/a")
    "huge" => io.save("drop/a", envelope_file(1).pad_end(5000))
    else => io.save("drop/a", "issue 1\n")
  }

  watcher.wait_for_change()
  expect watcher.issues() == []
}

test "a folder that doesn't change is read only once a minute" {
  var watcher = watcher_with_issue_1()
  for _ in 0..150 { watcher.wait(1s) }
  expect Fs.read.calls.size == 3
}

test "a rejected file is logged again when its issue or its reason changes, and only then" {
  var watcher = watcher_with_issue_1()
  for text in ["iss", "issue 7", "issue 7\n", "issue 7\nfrom", "issue 8\n", "issue 8\nend\n"] {
    io.save("drop/b", text)
    watcher.wait_for_change()
  }

  expect Log.lines == [
    `warn: rejected issue=unknown file="b" reason=it has no closing line`,
    `warn: rejected issue=7 file="b" reason=it has no closing line`,
    `warn: rejected issue=8 file="b" reason=it has no closing line`,
    `warn: rejected issue=8 file="b" reason=it needs exactly four lines before the closing line`,
  ]
}

test "each rejected file is logged, and again if it comes back" {
  var watcher = watcher_with_issue_1()
  for name in ["b", "c"] {
    io.save("drop/{name}", "issue 7\n")
    watcher.wait_for_change()
  }

  io.rename("drop/b", "aside")
  watcher.wait_for_change()
  io.rename("aside", "drop/b")
  watcher.wait_for_change()
  expect Log.lines == ["b", "c", "b"].map(
    name => "warn: rejected issue=7 file=\"{name}\" reason=it has no closing line"
  )
}

test "a folder that can't be read is logged each time it fails, and each time it recovers" {
  var watcher = watcher_with_issue_1()
  for _ in 0..2 {
    io.rename("drop", "aside")
    for _ in 0..3 { watcher.wait(1s) }
    io.rename("aside", "drop")
    for _ in 0..3 { watcher.wait(1s) }
  }

  outage: List<Text> = [
    `error: failing work=read-drop-folder reason="drop": no such file or folder`,
    `error: failing work=watch-drop-folder reason="drop": no such file or folder`,
    "info: recovered work=watch-drop-folder",
    "info: recovered work=read-drop-folder",
  ]
  expect Log.lines == outage + outage
}

test "a file that arrives at any point while the watcher starts is noticed" {
  io.make_folders("drop")
  arrive_after = 2ms * each(0..40)
  (started, _) = tasks.all(
    () => Watcher.start("drop"),
    () => {
      _ = tasks.sleep(arrive_after)
      _ = Fs.write("drop/a", envelope_file(1))
    },
  )
  var watcher = take started
  watcher.wait(1s)
  expect watcher.issues() == [1]
}

test "a change is noticed in a folder that's hidden or deep" {
  var watcher = watcher_with_issue_1()
  folder: Path = each("drop/.incoming", "drop/a1/2/3/4/5/6/7/8/9/10")
  io.make_folders(folder)
  watcher.wait_for_change()
  deliver("{folder}/b", 2)
  watcher.wait_for_change()
  expect watcher.issues() == [1, 2]
}

test "a watch is made afresh even if there's no room for a second one" {
  Fs.max_watches = 1
  var watcher = watcher_with_issue_1()
  for _ in 0..70 { watcher.wait(1s) }
  expect Log.lines.is_empty()
}

test "a folder that's busy or can't be watched isn't read without a pause" {
  Fs.max_watches = each(0, 1)
  var watcher = watcher_with_issue_1()
  began = Clock.monotonic()
  tasks.cancel_when(() => for _ in 0..10 { watcher.wait(1s) }, keep_downloading)
  readings = Fs.list.calls.size
  expect clock.since(began) >= if Fs.max_watches == 0 { 10s } else { 30ms * readings }
}
