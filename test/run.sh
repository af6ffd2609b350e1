#!/bin/sh
# Tests the built program, $PROGRAM, with real files, watches and signals, in an empty folder.
. "$(dirname "$0")/helpers.sh"

# This waits less than the minute after which the follower would find a change without its watch.
soon() { wait_for 20 "$@"; }

mkdir drop
start log "$PROGRAM" $options
soon acknowledged fixed
limit_is 1500

# A file that's still being written, in a new subfolder, counts once it has its closing line.
mkdir -p drop/2027/01
exec 3> drop/2027/01/first
envelope 1 5000 | sed '$d' >&3
soon logged '"rejected","issue":"1"'
limit_is 1500
echo end >&3
exec 3>&-
soon acknowledged 'issue 1'
limit_is 5000

# A later issue applies until its window ends.
envelope 2 0 "" "$(seconds_from_now 10)" > drop/second
soon limit_is 0
soon limit_is 5000

# A pipe, a link and a huge file are rejected.
envelope 99 1 > outside
mkfifo drop/pipe
ln -s ../outside drop/link
truncate -s 8G drop/huge
for name in pipe link huge; do soon logged "\"file\":\"$name\""; done
limit_is 5000

# Several writers deliver at once.
writers=
for issue in 11 12 13 14 15 16; do
  { envelope $issue ${issue}00 > drop/.$issue; mv drop/.$issue drop/$issue; } &
  writers="$writers $!"
done
wait $writers
soon acknowledged 'issue 16'
limit_is 1600

if "$PROGRAM" --drop drop --control limit --outbox outbox --fixed-limit 1; then
  fail "a second follower started"
fi

# An outside change to the control file is undone.
echo 10000 > limit
soon logged '"restored","issue":"16","limit":"1600"'
limit_is 1600
rm limit
soon limit_is 1600

# A pipe in its place isn't waited for.
mkfifo pipe
mv pipe limit
soon logged '"failing","work":"check-limit"'
rm limit
soon limit_is 1600

# Both folders can be taken away, and the work goes on.
mv outbox collected
mv drop archive
soon acknowledged fixed
limit_is 1500
mkdir drop
envelope 20 7000 > drop/last
soon acknowledged 'issue 20'
limit_is 7000

stop
limit_is 1500

# A stop counts an envelope that has only just arrived.
start log "$PROGRAM" $options
soon limit_is 7000
envelope 21 0 > drop/just-in-time
stop
limit_is 0
acknowledged 'issue 21'
