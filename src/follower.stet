// The loop that keeps the inverter at the limit that applies now.
import tasks
import ./applying { Applier }
import ./choices
import ./envelopes { Watts }
import ./watching { Watcher }

// Follows the envelopes in `drop` until the task is canceled.
pub fn follow(drop: Path, fixed_limit: Watts) {
  var watcher = Watcher.start(drop), applier = Applier.new()
  while not tasks.is_canceled() {
    now = Clock.now()
    applier.apply(choices.choose(watcher.envelopes(), now, fixed_limit))
    watcher.wait(time_to_next_second(now))
  }
}

// Choosing again at each whole second meets the edges of windows, follows a clock that's been set,
// and retries whatever failed. It's never 0s, since the watcher couldn't then notice a change.
fn time_to_next_second(chosen_at: Moment) -> Duration {
  (chosen_at.round_down(1s) + 1s - Clock.now()).clamp(5ms, 1s)
}
