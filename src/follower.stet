// Starts the follower's threads, and says which of them may change what they share.
import cores
import tasks
import ./acknowledging { Backlog, Unsent }
import ./applying { Applier, Inverter }
import ./drop_folder
import ./envelopes { Watts }
import ./keeping
import ./kept { Kept, Memory }
import ./last_look { LastLook }
import ./limiting
import ./log_queue { LineQueue, QueuedLog, Unwritten }
import ./outbox { Outbox }
import ./published { Latest, Published }
import ./publishing
import ./receipts
import ./repeating
import ./stopping
import ./store_file { Store }

// A call on a file blocks its thread for as long as it takes, so each place that may hang has its
// own. The program quits even if they do. Repeats have one too, so that they and the control file
// don't delay each other.
type Thread =
  | limit
  | drop_folder
  | acknowledgements
  | log
  | repeats(interval: Duration)
  | receipts
  | store(folder: Path)

fn threads_for(store: Path?, repeat: Duration?) -> List<Thread> {
  var threads: List<Thread> = [:limit, :drop_folder, :acknowledgements, :log]
  if repeat is some(interval) { threads.push(:repeats(interval)) }
  if store is some(folder) { threads.append([:receipts, :store(folder)]) }
  threads
}

// Follows the envelopes in `drop` until the task is canceled, and then ends the program.
pub fn follow(
  drop: Path,
  store: Path?,
  fixed_limit: Watts,
  repeat: Duration?,
  started: MonotonicTime,
) -> never {
  // One of these sends only acknowledgements, and the other only receipts.
  claim never uses Outbox.send except [acknowledging.send_waiting, receipts.send_due]

  // No acknowledgement is sent until the inverter has taken its limit. That follows from the claims
  // of these two functions and of the backlog between them, which nothing else can get around.
  claim never uses Unsent.add except [Applier.apply]
  claim never uses Unsent.remove except [acknowledging.send_waiting]

  // In the same way, no receipt is sent until the store has taken its notice.
  claim never uses Store.save except [keeping.keep_storing]
  claim never uses Store.load except [keeping.keep_storing]
  claim never uses Kept.load except [keeping.keep_storing]
  claim never uses Kept.mark_saved except [keeping.keep_storing]
  claim never uses Kept.mark_sent except [receipts.send_due]

  // The backlog only repeats what was last added, until the applier withdraws it.
  claim never uses Unsent.repeat except [repeating.keep_repeating]
  claim never uses Unsent.withdraw except [Applier.apply, Applier.check]
  claim before repeating.keep_repeating(fallback, interval) {
    fallback == fixed_limit and some(interval) == repeat
  }

  // The limit comes from the site's fixed limit, its drop folder and its store.
  claim before keeping.keep_storing(folder) { some(folder) == store }
  claim never uses Kept.add except [publishing.keep_publishing]
  claim before limiting.keep_limit(fallback) { fallback == fixed_limit }
  claim before drop_folder.read_all(folder) { folder == drop }
  claim never uses Published.replace except [publishing.keep_publishing]
  claim never uses Published.finish except [publishing.keep_publishing]
  claim never uses Inverter except [limiting.keep_limit]

  threads = threads_for(store, repeat)
  with Published = Latest.new(),
      Kept = Memory.new(has_store: store is not none),
      LastLook = last_look.Request.new(),
      Unsent = Backlog.new(),
      Unwritten = LineQueue.new() {
    cores.each(threads.size, at => match threads[at] {
      :limit => with Log = QueuedLog {} {
        stopping.quit_when_sent(limiting.keep_limit(fixed_limit, started))
      }
      :drop_folder => with Log = QueuedLog {} { publishing.keep_publishing(drop) }
      :acknowledgements => with Log = QueuedLog {} {
        tasks.uncanceled(forever, acknowledging.keep_acknowledging)
      }
      :log => tasks.uncanceled(forever, log_queue.keep_writing)
      :repeats(interval) => repeating.keep_repeating(fixed_limit, interval)
      :receipts => with Log = QueuedLog {} { tasks.uncanceled(forever, receipts.keep_sending) }
      :store(folder) => with Log = QueuedLog {} {
        tasks.uncanceled(forever, () => keeping.keep_storing(folder, started))
      }
    })
  }

  panic("the limit's thread ends the program")
}
