# Reviews

## 2027-01-07, at 60369d7

I ran the built program on real files, with a fixed limit of 1500 W, and used strace to make calls
slow or fail. These were right:
- Odd text, file names and times, links that are repointed, a drop folder that's swapped, and 20,000
  folders moved in at once.
- Two signals at once, a stop during the start, a second follower, one core, and a full or closed log.
- A store that's cut short and put back, a store or an outbox that hangs, and repeats through an outage
  of the outbox or the control file.
- 600 random changes, kills and restarts, with a store and without, against a model of my own.
- A year of envelopes, with a kill while their receipts were being written.

### Bugs, worst first

**1. A slow read of the control file holds up a new limit, or a window's end, for up to a minute.**

Put 4000 in `limit`, and issue 1 (4000 W, covering now) in `drop`. Make only reads of that file slow:

    strace -D -f -o /dev/null -P "$PWD/limit" -e inject=preadv2:delay_enter=100s \
      tmp/main --drop drop --control limit --outbox outbox --fixed-limit 1500 --repeat 5

After 5 seconds, add issue 2 (0 W, covering now).
- *Right:* 0 is written within a second or two. NOTES.md says that a control file that takes over a
  second to read counts as unreadable, and that the choice is made again at each whole second.
  README.md says that changes are still written then. When the reads fail with EIO, it takes 0.06 s.
- *Seen:* the file held 4000 for 57 more seconds, though writing it took milliseconds. With reads of
  20 s, it was 17 seconds. With no issue 2, and issue 1 ending 12 seconds after the start, the fixed
  limit came 50 seconds late. The utility got no acknowledgement or repeat in those gaps, and the log
  had only the earlier `failing` for `check-limit`.

It needs no strace. While another process held a write lease on the file (`F_SETLEASE`, as a file
server may) for 30 seconds, a window's end was applied 24 seconds late, once the lease was released.

**2. A disk that takes over 10 seconds for a write never gets a limit, or never has it acknowledged.**

Put 4000 in `limit`, and issue 1 (0 W, covering now) in `drop`. Make each sync slow, but let it succeed,
as on a worn or busy SD card:

    strace -D -f -o /dev/null -e inject=fsync,fdatasync:delay_enter=11s \
      tmp/main --drop drop --control limit --outbox outbox --fixed-limit 1500

- *Right:* the file holds 0 after about 11 seconds, and one acknowledgement follows. The disk refuses
  nothing, and no page gives a time limit for a write. Rule 5 has a stop leave at most the fixed limit
  as long as the control file can be written.
- *Seen:* after 80 seconds the file still held 4000. Each try was thrown away once its sync had
  succeeded, and the log had one `failing`, with `no answer`. SIGTERM then left 4000, and exited with 1.
- *With syncs of 6 s,* 0 did reach the file, but it was written five times in 80 seconds, and was never
  acknowledged or logged as `applied`. Each of those writes wears the flash. A stop exited with 1.

**3. A control file or a drop folder that's a link can't be used if it's inside the store's folder.**

Put 4000 in `inv/limit`, and issue 1 (0 W, covering now) in `drop`. Make `site/limit` a link to
`../inv/limit`, and start with `--control site/limit --store site`.
- *Right:* `inv/limit` holds 0, as it does with the store anywhere else. Or the command line is refused,
  as other layouts are. README.md only keeps the store out of the drop folder and the outbox, and
  NOTES.md says that other files in its folder are ignored.
- *Seen:* it starts and sends the receipt, but never writes a limit, and a stop leaves 4000 and exits
  with 1. With `--drop site/drop` as such a link, it stays at 1500 W under the 0 W envelope. Both are
  logged as `failing`, with advice to edit package.stet, and a line in the log that isn't JSON.

### For the owner to decide

README.md or NOTES.md allows each of these, but they could hurt a site.

1. **Should a store that turns up after the start be overwritten?** With `--store mnt/store`, issue 1
   (0 W) and a cancellation of issue 9 got their receipts, and their files were removed. I restarted
   with `mnt` empty, as before a disk is mounted, and then renamed the real one into place. The next
   save replaced it, with no warning. The limit stayed at 1500 W, even after another restart, and issue
   9 (9000 W) was applied when it was sent again. Rule 7 promises otherwise, but the notes say that the
   store is read only at the start, and only guard against one that can't be made.
2. **Should a stop mend a store that was damaged while the follower ran?** I cut kept.bin short, with a
   0 W envelope kept and its file gone. The stop exited with 0 and saved nothing, though the envelope
   was still in memory. After the restart, the limit was 1500 W.
3. **Should repeats go on while a reading of the drop folder hangs?** With the read of a new 0 W issue
   hanging, the old 4000 W was repeated on time for the 20 seconds that I watched, and nothing was
   logged. So a follower that can't see new envelopes looks healthy to both the utility and the site.
4. **Should repeats go on when the control file is plainly gone?** With a folder in its place, `limit 0`
   was still repeated, though no file held it, and a stop exited with 0. That's logged as `failing`.
5. **Should a clock that's briefly ahead cost a kept envelope?** README.md warns of this. In the
   project's simulated test, a jump of 25 hours loses a 0 W envelope for good, and leaves 1500 W. I
   didn't set a real clock.
6. **Should a second follower start once the outbox has been taken away?** It did, with the same control
   file and store, neither of which is locked.
