#!/bin/sh
# Tests the built program, $PROGRAM, with real files, watches and signals, in an empty folder.
set -eu

# wait_for TEST...: waits up to 20 seconds for the test to pass. That's less than the minute after
# which the follower would find a change without its watch.
wait_for() {
  for _ in $(seq 400); do
    if "$@"; then return; fi
    sleep 0.05
  done
  echo "still not true: $*"
  cat log
  exit 1
}

limit_is() { [ "$(cat limit 2> /dev/null)" = "$1" ]; }
logged() { grep -q -- "$1" log; }
acknowledged() { grep -qsx -- "$1" outbox/*.ack; }

# fields ISSUE LIMIT [UNTIL]: prints an envelope without its closing line.
fields() {
  printf 'issue %s\nfrom 2000-01-01T00:00:00Z\nuntil %s\nlimit %s\n' \
    "$1" "${3:-9999-01-01T00:00:00Z}" "$2"
}

envelope() { fields "$@"; echo end; }

mkdir drop
"$PROGRAM" --drop drop --control limit --outbox outbox --fixed-limit 1500 2> log &
follower=$!
trap 'kill $follower 2> /dev/null || true' EXIT
wait_for acknowledged fixed
limit_is 1500

# A file that's still being written, in a new subfolder, counts once it has its closing line.
mkdir -p drop/2027/01
exec 3> drop/2027/01/first
fields 1 5000 >&3
wait_for logged '"rejected","issue":"1"'
limit_is 1500
echo end >&3
exec 3>&-
wait_for acknowledged 'issue 1'
limit_is 5000

# A later issue applies until its window ends.
envelope 2 0 "$(date -u -d '+10 seconds' +%Y-%m-%dT%H:%M:%SZ)" > drop/second
wait_for limit_is 0
wait_for limit_is 5000

# A pipe, a link and a huge file are rejected.
envelope 99 1 > outside
mkfifo drop/pipe
ln -s ../outside drop/link
truncate -s 8G drop/huge
for name in pipe link huge; do wait_for logged "\"file\":\"$name\""; done
limit_is 5000

# Several writers deliver at once.
writers=
for issue in 11 12 13 14 15 16; do
  { envelope $issue ${issue}00 > drop/.$issue; mv drop/.$issue drop/$issue; } &
  writers="$writers $!"
done
wait $writers
wait_for acknowledged 'issue 16'
limit_is 1600

if "$PROGRAM" --drop drop --control limit --outbox outbox --fixed-limit 1; then
  echo "a second follower started"
  exit 1
fi

# An outside change to the control file is undone.
echo 10000 > limit
wait_for logged '"restored","issue":"16","limit":"1600"'
limit_is 1600
rm limit
wait_for limit_is 1600

# A pipe in its place isn't waited for.
mkfifo pipe
mv pipe limit
wait_for logged '"failing","work":"check-limit"'
rm limit
wait_for limit_is 1600

# Both folders can be taken away, and the work goes on.
mv outbox collected
mv drop archive
wait_for acknowledged fixed
limit_is 1500
mkdir drop
envelope 20 7000 > drop/last
wait_for acknowledged 'issue 20'
limit_is 7000

kill -TERM $follower
wait $follower
limit_is 1500

# A stop counts an envelope that has only just arrived.
"$PROGRAM" --drop drop --control limit --outbox outbox --fixed-limit 1500 2> log &
follower=$!
wait_for limit_is 7000
envelope 21 0 > drop/just-in-time
kill -TERM $follower
wait $follower
trap - EXIT
limit_is 0
acknowledged 'issue 21'
