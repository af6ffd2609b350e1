# Notes

## Open questions
- **What should a stop leave if it has read neither the drop folder nor the control file?** It writes
  0 W, acknowledged as `fixed` with `limit 0`, since no other limit is sure to keep rule 5. Before a
  stop, such a file is left alone.
- **May a stop lose log lines if the reader is slow, but not stalled?** The log mustn't delay a stop, so
  it gets one second for its last lines, and the rest are lost with no `dropped` line.

## Rules that always hold
1. While envelopes cover now, my limit is that of the highest-numbered issue among them.
2. When no envelope covers now, my limit is the site's fixed limit.
3. A file without its closing line never sets my limit.
4. The utility never gets an acknowledgement before its limit has reached the control file.
5. Stopping the follower never lets me export more, and never leaves me above the fixed limit, as
   long as the control file can be written.
6. Nothing that happens to the log keeps a limit from the inverter.

## Other rules
- An envelope's limit may be above the fixed limit.
- A later issue replaces an earlier one only where their windows overlap. The earlier one applies again
  if the later one ends first, or its file is removed.
- If two files have the same issue number and both cover now, the lower limit wins.
- The drop folder may be of any depth. No new envelope counts while it's being read.
- The follower never changes the drop folder. To drop a file means to ignore it.
- Links, pipes and unreadable files below the drop folder are rejected, and the other files still count.
- A rejected file is logged once, and again if its issue or its reason changes, or if it goes away and
  comes back.
- What couldn't be read, for a reason that may pass, is tried again every second.
- A file that can't be read, or whose folder can't, keeps the envelope that was last read at that path,
  until its window ends. So a high limit stays if its withdrawal can't be seen. That isn't remembered
  across a restart.
- While the drop folder is missing, the fixed limit applies.
- The choice is made again at each whole second, and when the folder has changed. A change that Linux
  doesn't report, such as a mount, is found after about a minute.
- While a reading is slow or hangs, the envelopes that were read before it begin and end on time. A new
  one counts once the reading ends. Such a hang is only logged at the start and at a stop.
- While the first reading is late, the control file is checked every second, and is only ever lowered.
- Renaming or moving an envelope within the drop folder doesn't change the limit: an envelope is
  dropped only once two readings in a row have missed it.
- A new issue with the same limit is a change, and so is the first choice after each start. So the
  utility may get more than one acknowledgement of an issue. An envelope that's never applied gets none.
- A stop finishes any reading that's under way, and then reads the folder again, all within its 5
  seconds. An issue that it finds is only written and acknowledged if its limit is lower.
- The control file is restored unless it holds exactly the limit and a newline. But a number with
  other spacing still counts as a limit that mustn't be raised. For the fixed limit, `restored` gives
  `fixed` as the issue.
- A control file that isn't a regular file, or takes over a second to read, counts as unreadable.
- A lower limit that a stop finds in the control file is left as it is, and isn't acknowledged.
- A write that fails is tried again every second. An outbox that fails or hangs doesn't delay a limit.
- A stop keeps trying to write its limit for 20 seconds, and then waits as long for the outbox.
  Acknowledgements that are still waiting then, or at a crash, are lost.
- The outbox is made if it's missing. The control file and the outbox can't be inside the drop folder.
  That's checked at the start, if the paths can be looked up within a second.
- The lock is on the outbox. So a second follower can start if it has another outbox, or once the outbox
  folder has been taken away.
- The follower starts even if its outbox can't be made or locked, or that takes over a second. A second
  follower then isn't kept out.
- The log's reader counts as stalled once one line has waited 2 seconds for it. Only the newest 10,000
  lines are then kept. A reader that's only slow loses none, however much memory that takes.
- A stop doesn't wait for a stalled reader. Log lines that are still waiting at the exit, or at a crash,
  are lost.
