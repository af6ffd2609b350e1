// A stop has the store's thread look once more, in case another store has only just turned up.
import tasks

const changed = tasks.Notify.new()

pub locked port LastLook = Request { ask, is_wanted, mark_done }

pub type Request { is_open: Bool = false }

pub fn Request.new() -> Request { Request {} }

fn Request.ask(edit self) {
  @is_open = true
  changed.wake_all()
}

fn Request.is_wanted(self) -> Bool { @is_open }

fn Request.mark_done(edit self) {
  @is_open = false
  changed.wake_all()
}

// Asks for the look, and waits up to `time` for it to end, and for any store that it finds to be
// read.
pub fn ask_and_wait(time: Duration) {
  LastLook.ask()
  _ = changed.wait_until(time, () => not LastLook.is_wanted())
}

pub fn wait_until_wanted() { _ = changed.wait_until(test: () => LastLook.is_wanted()) }
