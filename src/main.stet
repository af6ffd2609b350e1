// follower --drop FOLDER --control FILE --outbox FOLDER --fixed-limit WATTS [--store FOLDER]
//   [--repeat SECONDS]
import cli
import cores
import file_watch
import io
import runtime
import sockets
import tasks
import ./applying { Inverter }
import ./drop_folder
import ./envelopes { Watts }
import ./follower
import ./outbox { Outbox }
import ./site_files { ControlFile, OutboxFolder }
import ./store_file { Store }

must only panic explicitly

// Nothing else reads or writes a file, and only `follow` writes these, so new code
// can't get around the claims of these functions.
claim never uses files except [
  io.is_within,
  file_watch.watch_tree,
  file_watch.TreeWatch.next,
  drop_folder.read_all,
  ControlFile.read_limit,
  Store.load,
  Store.look,
  io.make_folders,
  io.lock,
  ControlFile.set_limit,
  OutboxFolder.send,
  Store.save,
]

claim never uses ControlFile.set_limit except [follower.follow]
claim never uses OutboxFolder.send except [follower.follow]
claim never uses Store.save except [follower.follow]

// A stop sees its writes through, however slow they are, and has its own limits for all else.
const stop_grace = forever

// How long each call on a file may take before the follower starts without its answer.
const lookup_time = 1s

type RepeatSeconds = Int where 1 <= it <= 86_400

// Keeps an inverter's export limit at the utility's envelope that covers now.
data Options {
  drop: cli.File,          // where the utility's envelopes arrive
  control: cli.File,       // the inverter's control file
  outbox: cli.File,        // where to write acknowledgements
  fixed_limit: Watts,      // the limit while no envelope covers now
  store: cli.File?,        // where to keep each envelope until it ends or is canceled
  repeat: RepeatSeconds?,  // acknowledge again whenever this long has passed
}

Options is cli.Cli {
  drop as "--drop FOLDER"
  control as "--control FILE"
  outbox as "--outbox FOLDER"
  fixed_limit as "--fixed-limit WATTS"
  store as "--store FOLDER"
  repeat as "--repeat SECONDS"
}

fn run(options: Options) -> u8 {
  // This only returns if it doesn't start. An old limit may be in force, so that takes a wrong
  // command line or another follower.
  claim is_inside returned true or io.lock failed io.Error { reason: :busy, .. }

  // Each option is used for its own job.
  claim before follower.follow(followed, kept_in, fixed_limit) {
    followed == options.drop.path()
      and kept_in == options.store?.path()
      and fixed_limit == options.fixed_limit
  }

  claim before follower.follow(repeat: interval) {
    interval == options.repeat.map(seconds => 1s * seconds)
  }

  claim before ControlFile.set_limit(file, _) { file.path == options.control.path() }
  claim before OutboxFolder.send(folder, _) { folder.path == options.outbox.path() }

  started = Clock.monotonic()
  drop = options.drop.path()
  control = options.control.path()
  outbox = options.outbox.path()
  store = options.store?.path()
  repeat = options.repeat.map(seconds => Duration.from_seconds(seconds))

  if find_misplaced_path(drop, control, outbox, store) is some(mistake) {
    return io.report(2, "follower: {mistake.message}")
  }

  // A broken outbox mustn't prevent a start. It's logged when the first acknowledgement fails.
  promptly(() => io.make_folders(outbox)) catch _ {}
  _lock = some(promptly(() => io.lock("{outbox}/", 0s))) catch e {
    if e is io.Error { reason: :busy, .. } {
      return io.report(1, "follower: another follower is using {outbox.display()}")
    }

    none
  }

  runtime.use_json_log()
  with Inverter = ControlFile { path: control }, Outbox = OutboxFolder { path: outbox } {
    follower.follow(drop, store, options.fixed_limit, repeat, started)
  }
}

// An old limit may be in force, so a disk that hangs mustn't hold up the start.
fn promptly<R: Owned, E>(call: concurrent fn() -> R fails E) -> R {
  tasks.uncanceled(lookup_time, () => cores.without_blocking(call))
}

// Each would mix the follower's files with the utility's, or put a folder in the limit's place.
table Misplacement          | message: LogLine {
  control_or_outbox_in_drop | "--control and --outbox have to be outside the drop folder"
  outbox_in_control         | "--outbox can't be at or below the control file"
  store_in_drop_or_outbox   | "--store has to be outside the drop folder and the outbox"
  store_in_control          | "--store can't be at or below the control file"
}

// It's a mistake for `inner` to be at or below `outer`.
data PathRule { inner: Path, outer: Path, mistake: Misplacement }

// Each group of rules has its own time, so that a path that hangs only hides the mistakes in the
// groups that look it up.
fn find_misplaced_path(drop: Path, control: Path, outbox: Path, store: Path?) -> Misplacement? {
  var groups: List<List<PathRule>> = [
    [
      PathRule { inner: control, outer: drop, mistake: :control_or_outbox_in_drop },
      PathRule { inner: outbox, outer: drop, mistake: :control_or_outbox_in_drop },
      PathRule { inner: outbox, outer: control, mistake: :outbox_in_control },
    ],
  ]

  if store is some(inner) {
    groups.push([
      PathRule { inner, outer: outbox, mistake: :store_in_drop_or_outbox },
      PathRule { inner, outer: drop, mistake: :store_in_drop_or_outbox },
    ])

    groups.push([PathRule { inner, outer: control, mistake: :store_in_control }])
  }

  for rules in groups {
    mistake = promptly(() => first_mistake(rules)) catch _ { none }
    if mistake is not none { return mistake }
  }

  none
}

fn first_mistake(rules: [PathRule]) -> Misplacement? {
  for rule in rules {
    if is_inside(rule.inner, rule.outer) { return rule.mistake }
  }

  none
}

// A path that can't be looked up yet, as on a share that isn't mounted, passes for being outside.
// One that leads through a file can never be, so it's judged by how it's spelled.
fn is_inside(path: Path, folder: Path) -> Bool {
  io.is_within(path, folder) catch e {
    e.reason is :not_folder and spelling(path).starts_with(spelling(folder))
  }
}

fn spelling(path: Path) -> Text {
  var text = if path.display().starts_with("/") { "/" } else { "./" }
  for name in path.display().split('/') {
    if name != "" and name != "." { text.add("{name}/") }
  }

  text
}

pub fn main() -> u8 {
  options = cli.read<Options>("follower") catch e { return cli.report(e) }
  (exit_code, _) = sockets.until_signal([:int, :term, :hup], stop_grace, () => run(options))
  exit_code
}
