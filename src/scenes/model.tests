// Compares the whole program with a simple model, on generated steps.
import server/scenarios { remove_file, start_command, wait, write_file }
import ../envelopes { Watts }
import ./site {
  acknowledgements, applied_times, arguments, cancel, crash, envelope_file, limit_is, on_site,
  outbox_files, receipts, send, with_store,
}

with scenarios

// With so few values, steps often name the same file, issues tie and windows overlap.
type Few = Int where 0 <= it <= 3
data Sent { issue: Few, delay: Few, length: Few, kilowatts: Few, is_finished: Bool }

type Step =
  | send(file: Few, Sent)
  | cancel(file: Few, issue: Few, is_finished: Bool)
  | withdraw(file: Few)
  | restart
  | idle

type Steps = List<Step> where it.size <= 10

// What a file with its closing line says, with its window in rounds.
type Said = window(issue: Few, first: Int, last: Int, limit: Watts) | cancel(Few)

// The spec's rule, for what's in the drop folder or, with a store, for what has been kept.
fn model_limit(counted: [Said], round: Int) -> Watts {
  covering = counted.filter_map(said => {
    :window(issue, first, last, limit) = said else return none
    if first <= round <= last and not counted.has(:cancel(issue)) {
      some((issue, limit))
    } else {
      none
    }
  })

  highest = covering.map(((issue, _)) => issue).max() else return 1500
  limits = covering.filter(((issue, _)) => issue == highest).map(((_, limit)) => limit)
  limits.min() else panic("one of them has the highest issue")
}

fn model_receipt(said: Said) -> Text {
  match said {
    :window(issue, _, _, _) => "kept {issue}"
    :cancel(issue) => "canceled {issue}"
  }
}

// The latest acknowledgement is of `limit`, and isn't overdue. Each repeat says what the one before
// it said, and is neither early nor late.
fn check_repeats(limit: Watts, interval: Duration) {
  paths = outbox_files(".ack")
  (texts, times) = (acknowledgements(), applied_times())
  expect texts[texts.size - 1].ends_with("limit {limit}")
  expect Clock.now() - times[times.size - 1] <= interval + 1s
  for at, path in paths {
    if path.contains("-repeat-") {
      expect texts[at] == texts[at - 1] and interval <= times[at] - times[at - 1] <= interval + 1s
    }
  }
}

fn check_against_model(steps: Steps, has_store: Bool, repeat: Int? = none) {
  var command: Text = if has_store { with_store } else { arguments }
  if repeat is some(seconds) { command.add(" --repeat {seconds}") }
  var files = Map<Int, Said?>(), counted = List<Said>(), process = start_command(command)
  for round, step in steps {
    wait(Clock.now().round_down(1s) + 1100ms - Clock.now())  // Each round is one second.
    match step {
      :send(file, sent) => {
        (from, limit) = (1s * sent.delay, sent.kilowatts * 1000)
        text = envelope_file(sent.issue, limit, from, until: from + 1s * (sent.length + 1))
        write_file("drop/{file}", if sent.is_finished { text } else { text.trim_suffix("end\n") })
        said = Said.window(sent.issue, round + sent.delay, round + sent.delay + sent.length, limit)
        files[file] = if sent.is_finished { some(said) } else { none }
      }
      :cancel(file, issue, is_finished) => {
        write_file("drop/{file}", "cancel {issue}\n{if is_finished { "end\n" } else { "" }}")
        files[file] = if is_finished { some(:cancel(issue)) } else { none }
      }
      :withdraw(file) => if files.swap_remove(file) is not none { remove_file("drop/{file}") }
      :restart => {
        crash(process)
        process = start_command(command)
      }
      :idle => {}
    }

    if not has_store { counted.clear() }
    for said in files.values().filter_map(said => said) {
      if not (said is :window(issue, _, _, _) and counted.has(:cancel(issue))) {
        counted.push_unique(said)
      }
    }

    // The watch reports an emptied folder 200 ms late, and then it takes two readings.
    wait(if step is :withdraw(_) and files.is_empty() { 400ms } else { 300ms })
    expect limit_is(model_limit(counted, round))
    if repeat is some(seconds) { check_repeats(model_limit(counted, round), 1s * seconds) }
  }

  wait(100ms)
  process.signal(:term)
  expect process.wait_for_exit(1s) == 0
  expect limit_is(min(model_limit(counted, steps.size - 1), 1500))
  expect receipts() == if has_store { counted.map(model_receipt).sorted() } else { [] }
}

test "the control file matches a simple model, up to and after a stop" (steps: Steps) {
  on_site(() => check_against_model(steps, has_store: false))
}

test "with a store, the control file and the receipts match a simple model" (steps: Steps) {
  on_site(() => check_against_model(steps, has_store: true))
}

test "with repeats, the control file and the outbox match a simple model" (
  steps: Steps,
  has_store: Bool,
  extra_seconds: Few,
) {
  on_site(() => check_against_model(steps, has_store, repeat: 1 + extra_seconds))
}
