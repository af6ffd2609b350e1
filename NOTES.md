# Notes

## Rules that always hold
1. While envelopes that aren't canceled cover now, my limit is that of the highest-numbered issue among
   them. Until my store has been read, the fixed limit takes the place of a higher one.
2. When no such envelope covers now, my limit is the site's fixed limit.
3. A file without its closing line never sets my limit, is never kept, and cancels nothing.
4. The utility never gets an acknowledgement before its limit has reached the control file.
5. Stopping the follower never lets me export more, and never leaves me above the fixed limit, as
   long as the control file can be written.
6. Nothing that happens to the log keeps a limit from the inverter, with one exception. A log file on a
   disk that hangs can, if the control file has a mode or an attribute that the follower can't copy.
7. Once the utility has a receipt, I never forget that envelope before it ends by my clock, or that
   cancellation, as long as the store can be read. That includes a store that turns up late, as long as
   the follower is running when it does.
8. Nothing that happens while saving to the store keeps a limit from the inverter.
9. A repeat never changes my limit, or delays a new one.
10. However long the outbox is down, repeats don't pile up.
11. A file that can't be looked up never hides another envelope.
12. A slow control file only delays my limit by the time that its writes take.
13. Only a limit that's both chosen now and in the control file, as far as is known, is repeated. From
    the start of a write, or once something else is found there, nothing is repeated until a write
    succeeds. So the utility sees my site go quiet while my control file can't be written, but not while
    it only can't be read.

## Other rules

### Starting
- The paths on the command line are compared in three turns of up to a second each: the control file
  and the outbox with the drop folder and each other, the store with the outbox and the drop folder, and
  the store with the control file. A turn that takes longer refuses nothing. A link that leads nowhere is
  taken for its own path.
- The outbox is made if it's missing. The follower starts even if it can't be made or locked, or that
  takes over a second. A second follower then isn't kept out.
- While the first reading is late, a control file that can't be read is left alone.

### The drop folder
What's said here of an envelope's file goes for a cancellation's too.
- The follower never changes the drop folder. To drop a file means to ignore it.
- Links, pipes, and files or folders that can't be looked up or read, are rejected by name. Each is logged
  once, and again if its issue or its reason changes, or if it goes away and comes back.
- What couldn't be read, for a reason that may pass, is tried again every second.
- A file that can't be read, or whose folder can't, keeps the envelope that was last read at that path,
  until its window ends. So a high limit stays if its withdrawal can't be seen. Without a store, that
  isn't remembered across a restart.
- A drop folder that's missing counts as empty.
- The choice is made again at each whole second, and when the folder has changed. A change that Linux
  doesn't report, such as a mount, is found after about a minute.
- While a reading is slow or hangs, the envelopes that were read before it begin and end on time. A new
  one counts once the reading ends. Such a hang is only logged at the start and at a stop.
- Renaming or moving an envelope within the drop folder doesn't change the limit: an envelope is
  dropped only once two readings in a row have missed it.

### The control file and acknowledgements
- A number in the control file with other spacing is restored like anything else, but still counts as a
  limit that mustn't be raised. For the fixed limit, `restored` gives `fixed` as the issue.
- A control file that isn't a regular file, or takes over a second to read, counts as unreadable. A read
  is given up after 50 ms if a limit may be due. Only a stop, or the first lowering while the first
  reading is late, waits for the whole second, since it mustn't raise what the file holds.
- A write that fails is tried again every second. An outbox that fails or hangs doesn't delay a limit.
- A write is never given up on, and the next one waits for it, since one that hangs can't be told from a
  slow one that rule 5 needs. So with a control file that hangs for good, only a kill ends the follower.
- A new issue with the same limit is a change, and so is the first choice after each start. So the
  utility may get more than one acknowledgement of an issue. An envelope that's never applied gets none.

### Repeats
- A repeat comes at most a second after it's due. A receipt doesn't start the count again.
- An outbox that refuses a repeat is logged.
- A first reading that finds the drop folder missing or unreadable still lets repeats begin. One that's
  waiting when a stop begins is like any other acknowledgement.
- Missed repeats aren't made up, but one that's overdue is made as soon as no acknowledgement is waiting.

### The store
- Each envelope that's read is kept, and counts at once, unless it's already over or canceled. One that's
  found in the same reading as its cancellation isn't kept.
- Canceling an envelope doesn't take it out of the store early, and none leaves before its receipt has
  been written. It gets that receipt even if it has ended or been canceled by then.
- Envelopes are the same if their issue, window and limit are, however they're spelled.
- A receipt that's unwritten at a crash or a stop is written after the next start, and `kept` or
  `canceled` is logged again.
- A save that fails is tried again every second. One that hangs is logged after 5 seconds, and is
  waited for, since it could otherwise overwrite a later one.
- A missing store that can't be made counts as unreadable, since it may be on a disk that isn't mounted
  yet. While a store is unread, what's read from the drop folder is remembered, to be stored later.
- Other files in the store's folder are ignored. A damaged file in the place of the follower's own, in the
  same folder, counts as damage to its own. Any other file or folder in the store's place counts as a
  store that has turned up, even an empty folder.
- Another store is looked for every second, before and during each save, and for up to a second at a
  stop. While the store can't even be looked up, nothing is saved, that's logged as a failing save, and
  the limit isn't affected.
- A store that turns up and is still unread after half a second holds the limit to the fixed one, by
  rule 1, since it may hold a cancellation.
- An envelope or a cancellation that's read again before its store turns up gets a second receipt.

### Stopping
- A stop's 5 seconds are for any reading that's under way, for its own, and for a store that's still
  unread. An issue that it finds is only written and acknowledged if its limit is lower.
- Until the first choice would have stopped waiting for an unread store, a stop only holds the limit to
  the fixed one, since a file may be one that the store knows to be canceled. It exits with 0 despite
  such a store if there's nothing to keep.
- If a stop can't read the control file, and hasn't read the drop folder or hasn't read the store, it
  writes 0 W, acknowledged as `fixed` with `limit 0`. No other limit is sure to keep rule 5.
- A lower limit that a stop finds in the control file isn't acknowledged.
- A stop keeps trying to write its limit for 20 seconds. It then waits for the outbox and the store
  together, for 20 seconds plus twice the time that its last good write took. Acknowledgements that are
  still waiting then, or at a crash, are lost.

### The log
- The log's reader counts as stalled once one line has waited 2 seconds for it. Only the newest 10,000
  lines are then kept. A reader that's only slow loses none, however much memory that takes.
- A stop doesn't wait for a stalled reader, and gives a slow one a second. Log lines that are still
  waiting at the exit, or at a crash, are lost, with no `dropped` line.
