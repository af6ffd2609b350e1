// The loop that keeps the inverter at the limit that applies now.
import logging
import tasks
import ./applying { Applier, Inverter, Outbox }
import ./choices { Choice }
import ./envelopes { Envelope, Watts }
import ./watching { Watcher }

// Follows the envelopes in `drop` until the task is canceled. Returns false if the last limit or an
// acknowledgement was still unwritten then.
pub fn follow(drop: Path, fixed_limit: Watts) -> Bool {
  // No acknowledgement is sent until the inverter has taken its limit.
  claim before Outbox.send(sent) {
    Inverter.set_limit(limit: sent.choice.limit()) returned :done
  }

  // Every limit that's written was just chosen, or is the fixed limit.
  claim before Inverter.set_limit(limit) {
    limit == fixed_limit or (last choices.choose returned chosen and limit == chosen.limit())
  }

  // Each choice falls back on the site's fixed limit, and no other.
  claim before choices.choose(_, _, fallback) { fallback == fixed_limit }

  // Even a stop needs the envelopes, since the fixed limit could be more than the utility allows.
  var watcher = tasks.uncanceled(forever, () => Watcher.start(drop))
  var applier = Applier.new(), superseded = Set<Envelope>()

  while not tasks.is_canceled() {
    now = Clock.now()
    choice = choices.choose(watcher.envelopes(), now, fixed_limit)

    // A stop doesn't interrupt this, so that a limit isn't left without its acknowledgement.
    tasks.uncanceled(forever, () => applier.apply(choice))
    superseded = log_superseded(watcher.envelopes(), now, choice, superseded)
    watcher.wait(time_to_next_second(now))
  }

  logging.info("stopping")
  current = choices.choose(watcher.envelopes(), Clock.now(), fixed_limit)
  tasks.uncanceled(forever, () => applier.apply(choices.choose_at_stop(current, fixed_limit)))
  applier.is_done()
}

// Logs the envelopes that cover now and have lost to the choice, and returns them all.
fn log_superseded(
  offered: [Envelope],
  now: Moment,
  choice: Choice,
  already_logged: Set<Envelope>,
) -> Set<Envelope> {
  var superseded = Set<Envelope>()
  :envelope(chosen) = choice else return superseded
  for envelope in offered {
    if envelope == chosen or not choices.covers(envelope, now) { continue }
    if not superseded.has(envelope) and not already_logged.has(envelope) {
      logging.info("superseded", [("issue", "{envelope.issue}"), ("by", "{chosen.issue}")])
    }

    superseded.add(envelope)
  }

  superseded
}

// Choosing again at each whole second meets the edges of windows, follows a clock that's been set,
// and retries whatever failed. It's never 0s, since the watcher couldn't then notice a change.
fn time_to_next_second(chosen_at: Moment) -> Duration {
  (chosen_at.round_down(1s) + 1s - Clock.now()).clamp(5ms, 1s)
}
