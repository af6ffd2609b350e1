// Hands the notices from the thread that reads the drop folder to the one that sets the limit.
import tasks
import ./envelopes { Notice }

const changed = tasks.Notify.new()

pub locked port Published = Latest { notices, replace, is_final, finish }

// The list is none until the first reading has ended. It's final once a reading that began after
// the stop has ended.
pub type Latest { pub readonly list: List<Notice>? = none, has_finished: Bool = false }

pub fn Latest.new() -> Latest {
  claim result.list is none

  Latest {}
}

fn Latest.notices(self) -> List<Notice>? {
  claim result == @list

  @list
}

fn Latest.replace(edit self, take list: List<Notice>) {
  claim @list == some(list)

  if @list is some(earlier) and earlier == list { return }
  @list = list
  changed.wake_all()
}

fn Latest.is_final(self) -> Bool { @has_finished }

fn Latest.finish(edit self) {
  @has_finished = true
  changed.wake_all()
}

// Returns false if the first reading hasn't ended after `time`.
pub fn wait_for_first(time: Duration) -> Bool {
  changed.wait_until(time, () => Published.notices() is not none)
}

// Waits until the notices differ from `known`, or `time` has passed.
pub fn wait_for_change(known: [Notice], time: Duration) {
  _ = changed.wait_until(time, () => Published.notices() is some(list) and list != known)
}

pub fn wait_for_final(time: Duration) { _ = changed.wait_until(time, () => Published.is_final()) }
