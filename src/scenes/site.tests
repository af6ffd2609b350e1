// The tests in this folder run the real main on a simulated machine, with a file for each group of
// rules. These are the helpers that they share.
import io
import json
import system
import tasks
import time
import server/scenarios {
  HostProcess, becomes_true, consistently, main_host, read_file, remove_file, start_command, wait,
  write_file,
}
import ../envelopes { Issue, Watts }
import ../main

pub const arguments = "--drop drop --control limit --outbox outbox --fixed-limit 1500"
pub const with_store = "{arguments} --store store"
pub const repeating = "{arguments} --repeat 5"

// Running the follower.

// Runs the scene on a machine that has an empty drop folder.
pub fn on_site(program: concurrent fn() -> u8 = main.main, scene: fn()) {
  scenarios.run(program, autostart: false, () => {
    main_host().edit_disk(disk => { disk.folders["drop"] = true })
    scene()
  })
}

// Returns once the first acknowledgement is in the outbox.
pub fn start_acknowledged(command: Str) -> HostProcess {
  process = start_command(command)
  expect count_becomes(1, 1s)
  process
}

pub fn crash(process: HostProcess) {
  process.signal(:kill)
  _ = process.wait_for_exit(1s)
}

// Leaves issue 1 in the store, with its file gone and the outbox collected.
pub fn keep_in_store(limit: Watts, from: Duration = 0s, until: Duration = 1h) {
  send("a", 1, limit, from, until)
  process = start_command(with_store)
  expect receipts_become(["kept 1"])
  wait(1s)
  crash(process)
  empty("drop")
  empty("outbox")
}

// The drop folder.

// The window is counted from the start of the current second.
pub fn envelope_file(
  issue: Issue,
  limit: Watts,
  from: Duration = 0s,
  until: Duration = 1h,
) -> Text {
  now = Clock.now().round_down(1s)
  "issue {issue}\nfrom {now + from}\nuntil {now + until}\nlimit {limit}\nend\n"
}

// Delivers an envelope. Only a faulty or unreported file needs writing by hand.
pub fn send(
  name: Str,
  issue: Issue,
  limit: Watts,
  from: Duration = 0s,
  until: Duration = 1h,
  folder: Str = "drop",
) {
  write_file("{folder}/{name}", envelope_file(issue, limit, from, until))
}

pub fn send_copy(name: Str, new_name: Str) {
  write_file("drop/{new_name}", contents_of("drop/{name}"))
}

pub fn cancel(name: Str, issue: Issue) { write_file("drop/{name}", "cancel {issue}\nend\n") }

// The disk.

// Returns the paths of all the files below the folder, sorted.
pub fn files_in(folder: Str) -> List<Text> {
  paths = main_host().edit_disk(disk => disk.files.keys())
  paths.filter(path => path.starts_with("{folder}/")).sorted()
}

pub fn contents_of(path: Str) -> Text { read_file(path) else panic("it's there") }

pub fn empty(folder: Str) {
  for path in files_in(folder) { remove_file(path) }
}

// Makes each call on this file or folder fail, until `allow_all`.
pub fn deny(path: Str) { main_host().edit_disk(disk => disk.denied.push(path)) }

pub fn allow_all() { main_host().edit_disk(disk => disk.denied.clear()) }

// For each number in turn, that many calls or changes succeed, and then one fails.
pub fn fail_calls(passing: [Int]) {
  main_host().edit_disk(disk => { disk.failing_calls = passing })
}

pub fn fail_changes(passing: [Int]) {
  main_host().edit_disk(disk => { disk.failing_changes = passing })
}

// The control file.

pub fn limit_is(limit: Watts) -> Bool { read_file("limit") == "{limit}\n" }

pub fn limit_becomes(limit: Watts) -> Bool { becomes_true(1200ms, () => limit_is(limit)) }

pub fn limit_stays(limit: Watts) -> Bool { consistently(3s, () => limit_is(limit)) }

// At each of these times after `start`, the limit goes from the earlier one to the later one.
pub fn check_edges(start: Moment, edges: [(Duration, Watts, Watts)]) {
  for (edge, earlier, later) in edges {
    wait(start + edge - 10ms - Clock.now())
    expect limit_is(earlier)
    wait(100ms)
    expect limit_is(later)
  }
}

// The follower checks the control file at each whole second.
pub fn wait_until_mid_second() { wait(Clock.now().round_down(1s) + 1500ms - Clock.now()) }

// What something else may leave in the control file, and the limit that a reader would see in it.
pub fn each_outside_change() -> (Text?, Watts?) {
  each(
    (none, none),
    (some(""), none),
    (some("off\n"), none),
    (some("-5\n"), none),
    (some("0\nand more\n"), none),
    (some("9".repeat(5000)), none),
    (some("0"), some(0)),
    (some("700\n"), some(700)),
    (some(" 700\r\n"), some(700)),
    (some("1200\n"), some(1200)),
    (some("1500"), some(1500)),
    (some("9001\n"), some(9001)),
  )
}

pub fn set_control_file(contents: Text?) {
  if contents is some(text) { write_file("limit", text) } else { remove_file("limit") }
}

// Each read of the control file takes as many milliseconds as the file `read-time` says.
data SlowReads {}

SlowReads is Fs {
  forward begin,
    write,
    list,
    list_with_stat,
    stat_path,
    prefetch,
    mkdir,
    mkdir_above,
    rename,
    remove

  fn read(self, at: system.At, max_bytes: Int) -> Fs.read {
    if at is :path(path) and path.display() == "limit" {
      time = io.read_text("read-time") catch _ { "0" }
      if tasks.sleep(1ms * (time.to_int() else panic("it's a number"))) is not :woke {
        return :canceled
      }
    }

    Fs.read(at, max_bytes)
  }
}

pub fn main_with_slow_reads() -> u8 {
  with Fs = SlowReads {} { main.main() }
}

pub fn set_read_time(time: Duration) { write_file("read-time", "{time.ms()}") }

// Each slow read begins by looking up its time.
pub fn count_control_reads() -> Int {
  Fs.read.calls.count(call => call.args.at is :path(path) and path.display() == "read-time")
}

// The outbox.

pub fn outbox_files(ending: Str) -> List<Text> {
  files_in("outbox").filter(path => path.ends_with(ending))
}

// Returns the first two lines of each acknowledgement, in the order of their names.
pub fn acknowledgements() -> List<Text> {
  outbox_files(".ack").map(path => contents_of(path).lines().first_items(2).join(", "))
}

pub fn count_becomes(count: Int, time: Duration) -> Bool {
  becomes_true(time, () => acknowledgements().size == count)
}

pub fn applied_time(path: Str) -> Moment {
  text = contents_of(path)
  [_, _, applied, "end"] = text.lines() else panic("it has four lines")
  time.parse(applied.trim_prefix("applied ")) else panic("it has a time")
}

// Returns the time in each acknowledgement, in the order of their names.
pub fn applied_times() -> List<Moment> { outbox_files(".ack").map(path => applied_time(path)) }

// Whether these are as far apart as the repeats of `repeating` should be.
pub fn is_on_time(earlier: Moment, later: Moment) -> Bool { 5s <= later - earlier <= 6s }

// Returns the first line of each receipt, sorted.
pub fn receipts() -> List<Text> {
  outbox_files(".receipt").map(path => "{contents_of(path).cut('\n').0}").sorted()
}

pub fn receipts_become(expected: [Text]) -> Bool { becomes_true(2s, () => receipts() == expected) }

// The log.

// Returns each line of the log as its message, followed by those of these fields that it has.
pub fn logged(process: HostProcess, fields: [Str]) -> List<Text> {
  process.stderr().lines().map(line => {
    record = json.parse(line)
    (["msg"] + fields).filter_map(name => record.at(name).opt_text()).join(" ")
  })
}

pub fn count_logged(process: HostProcess, fields: [Str], line: Str) -> Int {
  logged(process, fields).count(other => other == line)
}
