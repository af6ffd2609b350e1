// The notices that count whatever becomes of their files, and how far each has got toward its
// receipt. The threads share this, so nothing here waits for a disk.
import tasks
import ./envelopes { Notice }
import ./news
import ./outbox { Receipt }

// How long an envelope stays after its window ends, in case the clock is ahead.
const retention = 24h

const changed = tasks.Notify.new()

pub locked port Kept = Memory {
  add,
  forget_ended,
  load,
  mark_unread,
  is_unread,
  is_read,
  notices,
  is_changed,
  snapshot,
  mark_saved,
  due,
  mark_sent,
  is_settled,
}

pub data Entry { notice: Notice, has_receipt: Bool }

// All that the store should hold.
pub data Snapshot { entries: List<Entry>, revision: Int }

type Source = no_store | unread_store | read_store

// A notice goes through these in order.
type Stage = unsaved | stored(at: Moment, position: Int) | receipted

fn later(a: Stage, b: Stage) -> Stage {
  if a is :receipted or b is :unsaved { a } else { b }
}

pub type Memory {
  source: Source,
  stages: Map<Notice, Stage> = Map(),
  revision: Int = 0,
  saved_revision: Int = 0,
}

pub fn Memory.new(has_store: Bool) -> Memory {
  Memory { source: if has_store { :unread_store } else { :no_store } }
}

// Keeps what a reading found, except for envelopes that are over or canceled.
fn Memory.add(edit self, found: [Notice], now: Moment) {
  // Nothing is lost or sent back a stage, and only what was found is added.
  claim every notice, stage in old @stages { @stages.get(notice) == some(stage) }
  claim every notice, stage in @stages {
    (old @stages).has(notice) or (found.has(notice) and stage is :unsaved)
  }

  // With a store, all that was found is kept, unless it's an envelope that's over or canceled.
  claim every notice in found {
    @source is :no_store
      or @stages.has(notice)
      or (notice is :envelope(envelope) and (envelope.until <= now or @is_canceled(notice)))
  }

  if @source is :no_store { return }

  revision = @revision
  for notice in found {
    if notice is :cancellation(_) { @keep(notice) }
  }

  for notice in found {
    if notice is :envelope(envelope) and now < envelope.until { @keep(notice) }
  }

  if @revision != revision { news.announce() }
}

fn Memory.keep(edit self, notice: Notice) {
  if @stages.has(notice) or @is_canceled(notice) { return }

  @stages[notice] = :unsaved
  @note_change()
}

fn Memory.is_canceled(self, notice: Notice) -> Bool {
  notice is :envelope(envelope) and @stages.has(:cancellation(envelope.issue))
}

fn Memory.note_change(edit self) {
  @revision += 1
  changed.wake_all()
}

// An envelope waits for its receipt, which would otherwise be lost.
fn Memory.forget_ended(edit self, now: Moment) {
  // It forgets no cancellation, and no envelope before its receipt or within a day of its end.
  claim every notice, stage in old @stages {
    @stages.get(notice) == some(stage)
      or (stage is :receipted and notice is :envelope(envelope) and now - envelope.until >= 24h)
  }

  claim every notice, stage in @stages { (old @stages).get(notice) == some(stage) }

  size = @stages.size
  @stages.retain((notice, stage) => not (stage is :receipted and is_long_over(notice, now)))
  if @stages.size != size { @note_change() }
}

fn is_long_over(notice: Notice, now: Moment) -> Bool {
  notice is :envelope(envelope) and now - envelope.until >= retention
}

// Takes in what the store holds, as if that had come before all that's been read meanwhile.
fn Memory.load(edit self, entries: [Entry]) {
  // All that the store holds counts, and no receipt falls due before the next save.
  claim every entry in entries { @stages.has(entry.notice) }
  claim every notice, stage in @stages {
    stage is not :stored(_, _) or (old @stages).get(notice) == some(stage)
  }

  // What was read meanwhile is only dropped if it's canceled, and has never been saved.
  claim every notice, stage in old @stages {
    @stages.has(notice) or (stage is :unsaved and @is_canceled(notice))
  }

  // A save is due unless the store holds all of it already.
  claim @is_changed() or every notice, _ in @stages { entries.any(entry => entry.notice == notice) }

  remembered = replace(edit @stages, Map())
  @saved_revision = @revision
  for entry in entries {
    @stages[entry.notice] = if entry.has_receipt { :receipted } else { :unsaved }
  }

  for notice, stage in remembered { @merge(notice, stage) }

  // A crash may have come before the store was synced, so it's saved again ahead of a receipt.
  if @stages.any((_, stage) => stage is :unsaved) { @note_change() }

  @source = :read_store
  changed.wake_all()
  news.announce()
}

// Adds a notice that was in memory to those that have just been loaded.
fn Memory.merge(edit self, notice: Notice, remembered: Stage) {
  loaded = @stages.get(notice) else {
    if remembered is :unsaved and @is_canceled(notice) { return }
    @stages[notice] = remembered
    return @note_change()
  }

  @stages[notice] = later(loaded, remembered)

  // The store doesn't know of this receipt yet.
  if remembered is :receipted and loaded is not :receipted { @note_change() }
}

// Another store has turned up, which may hold anything, and may lack all that's kept.
fn Memory.mark_unread(edit self) {
  claim identical(@stages, old @stages)

  @source = :unread_store
  if not @stages.is_empty() { @note_change() }
  news.announce()
}

// Without a store, neither of these is true.
fn Memory.is_unread(self) -> Bool { @source is :unread_store }
fn Memory.is_read(self) -> Bool { @source is :read_store }

fn Memory.is_changed(self) -> Bool { @revision != @saved_revision }

fn Memory.notices(self) -> List<Notice> {
  claim every notice, _ in @stages { result.has(notice) }
  claim every notice in result { @stages.has(notice) }

  @stages.keys()
}

fn Memory.snapshot(self) -> Snapshot {
  // A save leaves out nothing that's kept, and records only the receipts that were written.
  claim every notice, stage in @stages {
    result.entries.has(Entry { notice, has_receipt: stage is :receipted })
  }

  entries = @stages.map((notice, stage) => Entry { notice, has_receipt: stage is :receipted })
  Snapshot { entries, revision: @revision }
}

// Returns the notices whose receipts are now due.
fn Memory.mark_saved(edit self, saved: Snapshot, now: Moment) -> List<Notice> {
  // Nothing is lost, and a receipt only falls due for what that save held, and never a second time.
  claim every notice, stage in old @stages {
    @stages.get(notice) == some(stage)
      or (stage is :unsaved
        and @stages.get(notice) is some(:stored(_, _))
        and saved.entries.any(entry => entry.notice == notice))
  }

  claim every notice, _ in @stages { (old @stages).has(notice) }

  var stored = List<Notice>()
  for position, entry in saved.entries {
    if @stages.get(entry.notice) is some(:unsaved) {
      @stages[entry.notice] = :stored(now, position)
      stored.push(entry.notice)
    }
  }

  @saved_revision = saved.revision
  changed.wake_all()
  stored
}

fn Memory.due(self) -> List<Receipt> {
  claim every receipt in result { @stages.get(receipt.notice) is some(:stored(_, _)) }

  @stages.filter_map((notice, stage) => {
    :stored(stored_at, position) = stage else return none
    some(Receipt { notice, stored_at, position })
  })
}

fn Memory.mark_sent(edit self, sent: Receipt) {
  claim every notice, stage in old @stages {
    @stages.get(notice) == some(stage)
      or (notice == sent.notice and @stages.get(notice) is some(:receipted))
  }

  claim every notice, _ in @stages { (old @stages).has(notice) }

  if @stages.get(sent.notice) is not some(:stored(_, _)) { return }

  @stages[sent.notice] = :receipted
  @note_change()
}

// Whether every receipt has been written, and the store says so.
fn Memory.is_settled(self) -> Bool {
  not @is_changed() and @stages.all((_, stage) => stage is :receipted)
}

// Waits until there's something to save, or `time` has passed.
pub fn wait_for_unsaved(time: Duration) { _ = changed.wait_until(time, () => Kept.is_changed()) }

// Returns false if the task is canceled first.
pub fn wait_for_due() -> Bool { changed.wait_until(test: () => not Kept.due().is_empty()) }

// Returns false if the store or a receipt is still unwritten after `time`.
pub fn wait_until_settled(time: Duration) -> Bool {
  changed.wait_until(time, () => Kept.is_settled())
}
