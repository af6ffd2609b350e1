// How long a read of the control file may take. Nothing else decides that.
import tasks
import ./applying { Applier }
import ./choices
import ./deciding { Decision }
import ./envelopes { Watts }

// A read that takes longer than this has hung, and the file counts as unreadable.
const usual_time = 1s

// Each read that's given up on keeps a thread until the disk answers. So after one has hung, the
// next is waited for as long as the port allows, unless that would hold up a write.
table time_allowed(has_hung: Bool, is_write_due: Bool) -> Duration {
  false | _     => usual_time
  true  | false => 1m
  true  | true  => 0s
}

// Whatever time it's allowed, a read is given up after this long once a new limit may be due.
const grace = 50ms

// Checks the control file while the follower runs.
pub type Checker { has_hung: Bool = false }

pub fn Checker.new() -> Checker { Checker {} }

// Reads the inverter's limit back, but gives that up once the decision is out of date.
pub fn Checker.check_until_due(
  edit self,
  edit applier: Applier,
  decision: Decision,
  fixed_limit: Watts,
) {
  time = time_allowed(@has_hung, is_retry_due(applier, decision, fixed_limit))
  ending = tasks.cancel_when(
    () => applier.check(time),
    () => if tasks.sleep(grace) is :woke { deciding.wait_until_outdated(decision, fixed_limit) },
  )

  match ending {
    :answered => @has_hung = false
    :timed_out => @has_hung = true
    :canceled => {}  // It may have been about to end.
  }
}

// A write that failed is due all the time. But while the first reading is late, limits are capped
// and never raised, so it's only due if that choice is no higher.
fn is_retry_due(applier: Applier, decision: Decision, fixed_limit: Watts) -> Bool {
  applier.held is :in_doubt(tried) and choices.capped(decision.choice, fixed_limit).limit() <= tried
}

// A stop mustn't raise what the file holds, so each of its reads gets the usual time in full.
pub fn check_at_stop(edit applier: Applier) { _ = applier.check(usual_time) }
