# Reviews

## 2027-01-07, at 60369d7

I ran the built program on real files, with a fixed limit of 1500 W, and used strace to make calls
slow or fail. These were right:
- Odd text, file names and times, links that are repointed, a drop folder that's swapped, and 20,000
  folders moved in at once.
- Two signals at once, a stop during the start, a second follower, one core, and a full or closed log.
- A store that's cut short and put back, a store or an outbox that hangs, and repeats through an outage
  of the outbox or the control file.
- 600 random changes, kills and restarts, with a store and without, against a model of my own.
- A year of envelopes, with a kill while their receipts were being written.

### Bugs, worst first

**1. A slow read of the control file holds up a new limit, or a window's end, for up to a minute.**

Put 4000 in `limit`, and issue 1 (4000 W, covering now) in `drop`. Make only reads of that file slow:

    strace -D -f -o /dev/null -P "$PWD/limit" -e inject=preadv2:delay_enter=100s \
      tmp/main --drop drop --control limit --outbox outbox --fixed-limit 1500 --repeat 5

After 5 seconds, add issue 2 (0 W, covering now).
- *Right:* 0 is written within a second or two. NOTES.md says that a control file that takes over a
  second to read counts as unreadable, and that the choice is made again at each whole second.
  README.md says that changes are still written then. When the reads fail with EIO, it takes 0.06 s.
- *Seen:* the file held 4000 for 57 more seconds, though writing it took milliseconds. With reads of
  20 s, it was 17 seconds. With no issue 2, and issue 1 ending 12 seconds after the start, the fixed
  limit came 50 seconds late. The utility got no acknowledgement or repeat in those gaps, and the log
  had only the earlier `failing` for `check-limit`.

It needs no strace. While another process held a write lease on the file (`F_SETLEASE`, as a file
server may) for 30 seconds, a window's end was applied 24 seconds late, once the lease was released.

**2. A disk that takes over 10 seconds for a write never gets a limit, or never has it acknowledged.**

Put 4000 in `limit`, and issue 1 (0 W, covering now) in `drop`. Make each sync slow, but let it succeed,
as on a worn or busy SD card:

    strace -D -f -o /dev/null -e inject=fsync,fdatasync:delay_enter=11s \
      tmp/main --drop drop --control limit --outbox outbox --fixed-limit 1500

- *Right:* the file holds 0 after about 11 seconds, and one acknowledgement follows. The disk refuses
  nothing, and no page gives a time limit for a write. Rule 5 has a stop leave at most the fixed limit
  as long as the control file can be written.
- *Seen:* after 80 seconds the file still held 4000. Each try was thrown away once its sync had
  succeeded, and the log had one `failing`, with `no answer`. SIGTERM then left 4000, and exited with 1.
- *With syncs of 6 s,* 0 did reach the file, but it was written five times in 80 seconds, and was never
  acknowledged or logged as `applied`. Each of those writes wears the flash. A stop exited with 1.

**3. A control file or a drop folder that's a link can't be used if it's inside the store's folder.**

Put 4000 in `inv/limit`, and issue 1 (0 W, covering now) in `drop`. Make `site/limit` a link to
`../inv/limit`, and start with `--control site/limit --store site`.
- *Right:* `inv/limit` holds 0, as it does with the store anywhere else. Or the command line is refused,
  as other layouts are. README.md only keeps the store out of the drop folder and the outbox, and
  NOTES.md says that other files in its folder are ignored.
- *Seen:* it starts and sends the receipt, but never writes a limit, and a stop leaves 4000 and exits
  with 1. With `--drop site/drop` as such a link, it stays at 1500 W under the 0 W envelope. Both are
  logged as `failing`, with advice to edit package.stet, and a line in the log that isn't JSON.

### For the owner to decide

README.md or NOTES.md allows each of these, but they could hurt a site.

1. **Should a store that turns up after the start be overwritten?** With `--store mnt/store`, issue 1
   (0 W) and a cancellation of issue 9 got their receipts, and their files were removed. I restarted
   with `mnt` empty, as before a disk is mounted, and then renamed the real one into place. The next
   save replaced it, with no warning. The limit stayed at 1500 W, even after another restart, and issue
   9 (9000 W) was applied when it was sent again. Rule 7 promises otherwise, but the notes say that the
   store is read only at the start, and only guard against one that can't be made.
2. **Should a stop mend a store that was damaged while the follower ran?** I cut kept.bin short, with a
   0 W envelope kept and its file gone. The stop exited with 0 and saved nothing, though the envelope
   was still in memory. After the restart, the limit was 1500 W.
3. **Should repeats go on while a reading of the drop folder hangs?** With the read of a new 0 W issue
   hanging, the old 4000 W was repeated on time for the 20 seconds that I watched, and nothing was
   logged. So a follower that can't see new envelopes looks healthy to both the utility and the site.
4. **Should repeats go on when the control file is plainly gone?** With a folder in its place, `limit 0`
   was still repeated, though no file held it, and a stop exited with 0. That's logged as `failing`.
5. **Should a clock that's briefly ahead cost a kept envelope?** README.md warns of this. In the
   project's simulated test, a jump of 25 hours loses a 0 W envelope for good, and leaves 1500 W. I
   didn't set a real clock.
6. **Should a second follower start once the outbox has been taken away?** It did, with the same control
   file and store, neither of which is locked.

## 2027-01-07, again, at 8de4517

The code is the same, so the three bugs above still stand. I looked where that review didn't, again
with the built program, a fixed limit of 1500 W, and strace for faults. These were right:
- Nine kinds of call hanging, one at a time, on the outbox, the store or the drop folder, from the
  start. Every call hanging on one of those later on, with plain, relative and linked paths.
- Paths with `.`, `..` or extra slashes, links that only appear after the start, and folders that are
  removed and made again. Folders that can't be listed, and a control file that's write-only.
- A system with no inotify, `openat2`, locks, attributes or folder syncs, and a limit of 40 open files.
- A log on a stalled pipe, socket or terminal, or at its size limit.
- 200 changes while a collector took each file at once, or the whole outbox every 1.3 seconds.
- With a store: the years 0 and 9999, the largest issue and limit, and names that aren't UTF-8.
- A download into a folder of 105,000 envelopes. New limits took about 2 seconds, and a stop found one.

I didn't try a real mount, a power cut or setting the clock.

### Bugs, worst first

**1. One damaged file hides every other envelope in its folder.**

Put issue 1 (4000 W, covering now) in `drop`. Make looking up one name fail, as it does for a file with
a damaged inode:

    strace -D -f -o /dev/null -P bad -e inject=newfstatat:error=EIO \
      tmp/main --drop drop --control limit --outbox outbox --fixed-limit 1500 --repeat 5

Run `echo junk > drop/bad`, and then add issue 2 (0 W, covering now).
- *Right:* `bad` is rejected, and 0 is written. NOTES.md says that unreadable files are rejected, "and
  the other files still count". That's what happens if only opening `bad` fails.
- *Seen:* the file held 4000 for the 80 seconds that I watched, with a store or without, and issue 1 was
  repeated all along. A stop left 1500, and exited with 0. The log has `failing` for the whole drop
  folder, and never names `bad`. Removing `bad` lets issue 2 through.
- *It can also raise the limit.* I started with 0 in `limit`, issue 1 (9000 W) in `drop`, and issue 2
  (0 W) beside `bad` in `drop/today`. It wrote 9000.

**2. With a link in the control file's path, a drop folder that hangs at the start leaves an old limit
in force, even after a stop.**

Put 4000 in `inv/limit`, and make `run` a link to `inv`, as /var/run is to /run. Make opening the drop
folder hang, as on a dead share:

    strace -D -f -o /dev/null -P "$PWD/drop" -e inject=openat2:delay_enter=300s \
      tmp/main --drop "$PWD/drop" --control run/limit --outbox outbox --fixed-limit 1500

- *Right:* 1500 is written after about 5 seconds, as README.md says of a late first reading, and a stop
  leaves no more, by rule 5. With `--control inv/limit`, that's what happens, and the stop exits with 0.
- *Seen:* after 80 seconds the file still held 4000, though nothing was wrong with it. The log had
  `failing` for `check-limit`. SIGTERM wrote nothing either, and the follower was killed when its minute
  ran out. It's the same if the control file itself is the link. A hang that begins later is harmless.

README.md lists "Choosing and writing a limit never touch the drop folder" as proved. In this case the
built program does touch it.

**3. A log file on a disk that hangs can keep a limit from the inverter.**

Put 4000 in `limit`, and issue 1 (0 W, covering now) in `drop`. Give `limit` an attribute that the
follower can't copy, such as a security label, and make writes to the log slow. As root:

    python3 -c "import os; os.setxattr('limit', 'security.label', b'inverter')"
    strace -D -f -o /dev/null -P "$PWD/log" -e inject=write:delay_enter=40s \
      setpriv --bounding-set=-all \
      tmp/main --drop drop --control limit --outbox outbox --fixed-limit 1500 2>log

- *Right:* 0 is written at once, as it is without the attribute. Rule 6 says that nothing that happens
  to the log keeps a limit from the inverter.
- *Seen:* the file held 4000 for 40 seconds, until the log had taken the line "A saved file has fewer
  permissions or fewer attributes than it had before". That line also comes if the control file's disk
  refuses `fchmod`. With the log on a stalled pipe, socket or terminal, the delay is only 0.3 s.

**4. Without a store, a file that becomes unreadable can go back to an envelope that it no longer holds.**

Put issue 1 (4000 W, covering now) in `drop/current`. Let that file be read twice, and then fail:

    strace -D -f -o trace -P "$PWD/drop/current" -e inject=preadv2:error=EIO:when=3+ \
      tmp/main --drop drop --control limit --outbox outbox --fixed-limit 1500

After 2 seconds, rename issue 2 (0 W, covering now) over it. The trace shows issue 2 being read in full.
- *Right:* 0 is written, as it is with a store. NOTES.md says that a file that can't be read keeps the
  envelope that was last read at that path.
- *Seen:* the file still held 4000 after 20 seconds, and a stop left 1500. The file was logged as
  `rejected`, and issue 2 was never mentioned. The reads have to start failing just after the new one.

### For the owner to decide

1. **Should a restart raise the limit while a file can't be read?** With no store, 0 in the control
   file, issue 1 (9000 W) readable and issue 2 (0 W) denied, a start wrote 9000. The notes allow it,
   though an unread store holds the limit to the fixed one, and a reading that hangs never raises it.
2. **Should one busy file hold up every new envelope?** While another process held a write lease on an
   unfinished upload, as a file server may, a 0 W issue beside it waited 29 seconds, until the lease was
   released. Nothing was logged meanwhile. The notes allow a slow reading, but this needs no bad disk.
3. **Should receipts wear the flash this much?** Keeping a year of five-minute envelopes, in a store of
   3.7 MB, wrote 3 GB in under two minutes. The ticket avoids even a write of the control file for wear.
4. **Should a second Ctrl-C, or another signal, leave a high limit?** With syncs of 0.5 s, two SIGINTs
   0.3 s apart killed the follower with 4000 in force. So does one SIGQUIT, SIGUSR1 or SIGPWR. That's how
   the library and Linux stop a program, but README.md only warns of a crash or SIGKILL.
