# Notes

## Open questions
- **What is the utility's real file format?** SPEC.md names the fields, but not how they're written. The
  formats of an envelope, the control file and an acknowledgement are ours, and README.md gives them.
- **Does a later issue replace an earlier one for good?** We follow the rule about the highest issue
  whose window contains now. So it replaces the earlier one only where their windows overlap, and the
  earlier one applies again if the later one ends first, or its file is removed.
- **What if two files have the same issue number, and both cover now?** The lower limit wins, since
  exporting too much is the worse mistake.
- **What should the limit be while the follower is stopped?** Nobody would end the envelope in force.
  So a stop lowers a higher limit to the fixed one, and leaves a lower limit where it is.
- **Should an envelope outlast a failure to read its file?** It does, until its window ends, so that a
  disk error can't lift a limit. So a high limit also stays if its withdrawal can't be seen.
- **What should a stop leave if it has read neither the drop folder nor the control file?** It writes
  0 W, acknowledged as `fixed` with `limit 0`, since no other limit is sure to keep rule 5. Before a
  stop, such a file is left alone.
- **Should the lock be on the control file?** It's on the outbox. So a second follower can start if it
  has another outbox, or once the outbox folder has been taken away.
- **How deep may the drop folder be?** There's no limit, but folders nested 1,500 deep take half a
  minute to watch and read, and deeper ones longer. No new envelope counts meanwhile.

## Rules that always hold
1. While envelopes cover now, my limit is that of the highest-numbered issue among them.
2. When no envelope covers now, my limit is the site's fixed limit.
3. A file without its closing line never sets my limit.
4. The utility never gets an acknowledgement before its limit has reached the control file.
5. Stopping the follower never lets me export more, and never leaves me above the fixed limit, as
   long as the control file can be written.
6. Nothing that happens to the log keeps a limit from the inverter.

## Other rules
- An envelope's limit may be above the fixed limit.
- The follower never changes the drop folder. To drop a file means to ignore it.
- Links, pipes and unreadable files below the drop folder are rejected, and the other files still count.
- A rejected file is logged once, and again if its issue or its reason changes, or if it goes away and
  comes back.
- What couldn't be read, for a reason that may pass, is tried again every second.
- A file that can't be read, or whose folder can't, keeps the envelope that was last read at that path.
  That isn't remembered across a restart.
- While the drop folder is missing, the fixed limit applies.
- The choice is made again at each whole second, and when the folder has changed. A change that Linux
  doesn't report, such as a mount, is found after about a minute.
- While a reading is slow or hangs, the envelopes that were read before it begin and end on time. A new
  one counts once the reading ends. A hang is only logged at the start and at a stop.
- While the first reading is late, the control file is checked every second, and is only ever lowered.
- Renaming or moving an envelope within the drop folder doesn't change the limit: an envelope is
  dropped only once two readings in a row have missed it.
- A new issue with the same limit is a change, and so is the first choice after each start. So the
  utility may get more than one acknowledgement of an issue. An envelope that's never applied gets none.
- A stop finishes any reading that's under way, and then reads the folder again, all within its 5
  seconds. An issue that it finds is only written and acknowledged if its limit is lower.
- The control file is restored unless it holds exactly the limit and a newline. But a number with
  other spacing still counts as a limit that mustn't be raised. For the fixed limit, `restored` gives
  `fixed` as the issue.
- A control file that isn't a regular file, or takes over a second to read, counts as unreadable.
- A lower limit that a stop finds in the control file is left as it is, and isn't acknowledged.
- A write that fails is tried again every second. An outbox that fails or hangs doesn't delay a limit.
- A stop keeps trying to write its limit for 20 seconds, and then waits as long for the outbox.
  Acknowledgements that are still waiting then, or at a crash, are lost.
- The outbox is made if it's missing. The control file and the outbox can't be inside the drop folder.
  That's checked at the start, if the paths can be looked up within a second.
- The follower starts even if its outbox can't be made or locked, or that takes over a second. A second
  follower then isn't kept out.
- The log's reader counts as stalled once one line has waited 2 seconds for it. Only the newest 10,000
  lines are then kept. A reader that's only slow loses none, however much memory that takes.
- A stop waits up to a second for the log's last lines, and not at all for a stalled reader. Lines that
  are still waiting then, or at a crash, are lost.
