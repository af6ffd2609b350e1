# Notes

## Open questions
- **Should a stop ever give up on a write that hangs?** It doesn't, since that can't be told from a slow
  write that rule 5 needs. So with a control file that hangs for good, only a kill ends the follower.
- **Should a store that turns up unreadable hold my limit to the fixed one?** It does, by rule 1, since
  it may hold a cancellation. The ticket only says to leave it untouched.

## Rules that always hold
1. While envelopes that aren't canceled cover now, my limit is that of the highest-numbered issue among
   them. Until my store has been read, the fixed limit takes the place of a higher one.
2. When no such envelope covers now, my limit is the site's fixed limit.
3. A file without its closing line never sets my limit, is never kept, and cancels nothing.
4. The utility never gets an acknowledgement before its limit has reached the control file.
5. Stopping the follower never lets me export more, and never leaves me above the fixed limit, as
   long as the control file can be written.
6. Nothing that happens to the log keeps a limit from the inverter.
7. Once the utility has a receipt, I never forget that envelope before it ends, or that cancellation,
   as long as the store can be read. An envelope's end is judged by my clock.
8. Nothing that happens while saving to the store keeps a limit from the inverter.
9. A repeat never changes my limit, or delays a new one.
10. However long the outbox is down, repeats don't pile up.
11. A file that can't be looked up never hides another envelope.
12. A slow control file only delays my limit by the time that its writes take.
13. What has a receipt is never forgotten because its store turned up late, as long as the follower is
    running when it does.
14. Nothing is repeated from a write's start until a write succeeds. So while my control file can't be
    written, the utility sees my site go quiet.

## Other rules
- An envelope's limit may be above the fixed limit.
- A later issue replaces an earlier one only where their windows overlap. The earlier one applies again
  if the later one ends first or is canceled, or, without a store, if its file is removed.
- If two envelopes have the same issue number and both cover now, the lower limit wins.
- A cancellation withdraws every envelope of its issue, whichever came first. Without a store, it counts
  while its file is there, and the rules here for an envelope's file apply to its file too.
- The drop folder may be of any depth. No new envelope counts while it's being read.
- The follower never changes the drop folder. To drop a file means to ignore it.
- Links, pipes, and files or folders below the drop folder that can't be looked up or read, are rejected
  by name, and the other files still count.
- A rejected file is logged once, and again if its issue or its reason changes, or if it goes away and
  comes back.
- What couldn't be read, for a reason that may pass, is tried again every second.
- A file that can't be read, or whose folder can't, keeps the envelope that was last read at that path,
  until its window ends. So a high limit stays if its withdrawal can't be seen. Without a store, that
  isn't remembered across a restart.
- While the drop folder is missing, only what's kept counts. Without a store, the fixed limit applies.
- The choice is made again at each whole second, and when the folder has changed. A change that Linux
  doesn't report, such as a mount, is found after about a minute.
- While a reading is slow or hangs, the envelopes that were read before it begin and end on time. A new
  one counts once the reading ends. Such a hang is only logged at the start and at a stop.
- While the first reading is late, the control file is checked every second, and is only ever lowered:
  to the fixed limit, or to the choice among kept envelopes if that's lower. One that can't be read is
  left alone.
- Renaming or moving an envelope within the drop folder doesn't change the limit: an envelope is
  dropped only once two readings in a row have missed it.
- A new issue with the same limit is a change, and so is the first choice after each start. So the
  utility may get more than one acknowledgement of an issue. An envelope that's never applied gets none.
- A stop finishes any reading that's under way, and then reads the folder again, all within its 5
  seconds. An issue that it finds is only written and acknowledged if its limit is lower.
- The control file is restored unless it holds exactly the limit and a newline. But a number with
  other spacing still counts as a limit that mustn't be raised. For the fixed limit, `restored` gives
  `fixed` as the issue.
- A control file that isn't a regular file, or takes over a second to read, counts as unreadable. A read
  is given up after 50 ms if a limit may be due. Only a stop, or the first lowering while the first
  reading is late, waits for the whole second, since it mustn't raise what the file holds.
- If a stop can't read the control file, and hasn't read the drop folder or hasn't read the store, it
  writes 0 W, acknowledged as `fixed` with `limit 0`. No other limit is sure to keep rule 5.
- A lower limit that a stop finds in the control file is left as it is, and isn't acknowledged.
- A write that fails is tried again every second. An outbox that fails or hangs doesn't delay a limit.
- A write is never given up on, even at a stop, and the next one waits for it. One that takes over 10
  seconds is logged as `failing`, and then as `recovered` if it succeeds.
- A stop keeps trying to write its limit for 20 seconds. It then waits for the outbox and the store
  together, for 20 seconds plus twice the time that its last good write took. Acknowledgements that are
  still waiting then, or at a crash, are lost.
- The outbox is made if it's missing. The control file and the outbox can't be inside the drop folder,
  and the store can't be inside that or the outbox. Neither the outbox nor the store can be at or below
  the control file's path. That's checked at the start, if the paths can be looked up within a second.
  A link that leads nowhere is taken for its own path.
- The lock is on the outbox. So a second follower can start if it has another outbox, or once the outbox
  folder has been taken away.
- The follower starts even if its outbox can't be made or locked, or that takes over a second. A second
  follower then isn't kept out.
- The log's reader counts as stalled once one line has waited 2 seconds for it. Only the newest 10,000
  lines are then kept. A reader that's only slow loses none, however much memory that takes.
- A stop doesn't wait for a stalled reader, and gives a slow one a second. Log lines that are still
  waiting at the exit, or at a crash, are lost, with no `dropped` line.

With a store:
- Each envelope that's read is kept, unless it's already over or canceled. It counts at once, whatever
  becomes of its file. One that's found in the same reading as its cancellation isn't kept.
- An envelope leaves the store a day after its window ends, even if it was canceled, but not before its
  receipt has been written. A cancellation never leaves.
- That day is by the clock, since a jump can't be told from a clock that's being put right. If the clock
  then goes back, the envelope only counts again if its file is still there.
- A missing store that can't be made counts as unreadable, since it may be on a disk that isn't mounted
  yet. So nothing above the fixed limit is applied until it can be made.
- Each envelope or cancellation gets one receipt, once it's stored, even if it has ended or been canceled
  by then. Envelopes are the same if their issue, window and limit are, however they're spelled.
- A receipt that's unwritten at a crash or a stop is written after the next start, and `kept` or
  `canceled` is logged again. One that was written, but not yet recorded in the store, is repeated.
- A save that fails is tried again every second. One that hangs is logged after 5 seconds, and is
  waited for, since it could otherwise overwrite a later one.
- The first choice waits up to 5 seconds for the store. While it's still unread, it's left untouched,
  there are no receipts, and what's read from the drop folder is remembered, to be stored later.
- The store is one file in its folder. Other files there are ignored, and aren't damage.
- The store isn't locked. If it's emptied or damaged during a run, the next save writes all of it again.
  A damaged file in the place of the follower's own, in the same folder, counts as that.
- Another store is looked for every second, before and during each save, and for up to a second at a
  stop. A save or a lookup that's slow delays that. Any other file or folder in the store's place counts
  as one, even an empty folder. What it holds is merged with what's kept, and all of that is saved.
- A store that turns up and is still unread after half a second is like one that's unread at the start,
  so the fixed limit replaces a higher one. While the store can't even be looked up, nothing is saved,
  that's logged as a failing save, and the limit isn't affected.
- An envelope or a cancellation that's read again before its store turns up gets a second receipt.
- A stop's 5 seconds are also for a store that's still unread. It exits with 0 despite such a store if
  there's nothing to keep. Until the first choice would have stopped waiting for that store, a stop only
  holds the limit to the fixed one, since a file may be one that the store knows to be canceled.

With `--repeat`:
- What applies now is acknowledged again once that long has really passed since the latest
  acknowledgement was made, and at most a second later. A receipt or a clock that's set doesn't count.
- A repeat doesn't write the control file, and isn't logged. An outbox that refuses it still is.
- Repeats begin once the first reading has ended, even if it found the drop folder missing or unreadable,
  and end when a stop begins. One that's still waiting then is like any other acknowledgement.
- No repeat is made while an acknowledgement is waiting. Missed ones aren't made up, but one that's
  overdue is made as soon as none is waiting.
- Only a limit that's both chosen now and in the control file, as far as is known, is repeated. So repeats
  go on while that file can't be read, or a read of it hangs. Once something else is found there, they
  wait until the limit is restored.
