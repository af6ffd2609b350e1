// Reads the drop folder as it changes, and passes what it finds to the store and the limit's
// thread.
import tasks
import ./kept { Kept }
import ./last_look
import ./published { Published }
import ./watching { Watcher }

// How long a stop waits to hear whether another store has turned up.
const look_patience = 1s

// Publishes each reading until the task is canceled, and then a final one for the stop.
pub fn keep_publishing(drop: Path) {
  // What's published is the one watcher's whole list, and it's never left out of date for a wait.
  claim Watcher.start.calls.size <= 1
  claim before Published.replace(list) {
    is_fresh = after Watcher.wait returned _ { Watcher.notices called }
    is_fresh and last Watcher.notices returned read and list == read
  }

  claim before Published.replace(list) {
    last Kept.add(added) returned _ and every notice in list { added.has(notice) }
  }

  claim before Watcher.wait { Published.replace.calls.size > Watcher.wait.calls.size }

  // It's only called final once the stop's own reading is complete, and has been published.
  claim before Published.finish {
    is_published = after Watcher.read_at_stop returned _ {
      last Watcher.notices returned read
        and last Published.replace(list) returned _
        and list == read
    }

    is_published and last Watcher.read_at_stop returned true
  }

  var watcher = tasks.uncanceled(forever, () => Watcher.start(drop))
  publish(watcher)
  while not tasks.is_canceled() {
    watcher.wait(1s)
    publish(watcher)
  }

  // An envelope that came just before the stop may not have been reported yet.
  tasks.uncanceled(forever, () => {
    loop {
      is_complete = watcher.read_at_stop()
      publish(watcher)
      if is_complete { break }
      _ = tasks.sleep(1s)
    }

    // Nor may a store that has just turned up have been found.
    if Kept.is_read() { last_look.ask_and_wait(look_patience) }
  })

  Published.finish()
}

fn publish(watcher: Watcher) {
  notices = watcher.notices()
  Kept.add(watcher.passed + notices, Clock.now())
  Published.replace(notices)
}
