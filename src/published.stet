// Hands the notices from the thread that reads the drop folder to the one that sets the limit,
// along with those that are kept.
import ./choices
import ./envelopes { Envelope, Notice }
import ./kept { Kept }
import ./news

pub locked port Published = Latest { notices, replace, is_final, finish }

// The list is none until the first reading has ended. It's final once a reading that began after
// the stop has ended.
pub type Latest { pub readonly list: List<Notice>? = none, has_finished: Bool = false }

pub fn Latest.new() -> Latest {
  claim result.list is none

  Latest {}
}

fn Latest.notices(self) -> List<Notice>? {
  claim result == @list

  @list
}

fn Latest.replace(edit self, take list: List<Notice>) {
  claim @list == some(list)

  if @list is some(earlier) and earlier == list { return }
  @list = list
  news.announce()
}

fn Latest.is_final(self) -> Bool { @has_finished }

fn Latest.finish(edit self) {
  @has_finished = true
  news.announce()
}

// The envelopes that count, and whether the drop folder or the store may have others.
pub data Known { envelopes: List<Envelope>, lacks_folder: Bool, lacks_store: Bool }

pub fn Known.is_complete(self) -> Bool { not @lacks_folder and not @lacks_store }

pub fn known() -> Known {
  // It's made from all that's published and all that's kept.
  claim last Published.notices returned found
    and last Kept.notices returned kept
    and last Kept.is_unread returned is_unread
    and result == Known {
      envelopes: choices.uncanceled((found else []) + kept),
      lacks_folder: found is none,
      lacks_store: is_unread,
    }

  // Asked in this order, the store's notices can't be missing from an answer that says it has them.
  lacks_store = Kept.is_unread()
  found = Published.notices()
  lacks_folder = found is none
  envelopes = choices.uncanceled((found else []) + Kept.notices())
  Known { envelopes, lacks_folder, lacks_store }
}

// Waits until the store has been read, or `time` has passed.
pub fn wait_for_store(time: Duration) { _ = news.wait_until(time, () => not Kept.is_unread()) }

// Returns false if the first reading hasn't ended after `time`.
pub fn wait_for_first(time: Duration) -> Bool {
  news.wait_until(time, () => Published.notices() is not none)
}

// Waits until what's known differs from `earlier`, or `time` has passed.
pub fn wait_for_change(earlier: Known, time: Duration) {
  _ = news.wait_until(time, () => known() != earlier)
}

// Waits until the stop's own reading has ended and the store has been read, or `time` has passed.
pub fn wait_for_final(time: Duration) {
  _ = news.wait_until(time, () => Published.is_final() and not Kept.is_unread())
}
