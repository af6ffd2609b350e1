#!/bin/sh
# Runs the built program with a flood of junk files, and a log that's read late or never.
. "$(dirname "$0")/helpers.sh"

add_junk() { seq "$1" | sed 's|^|drop/junk-|' | xargs touch; }

mkdir drop
mkfifo pipe

# The pipe is open, and nobody reads it.
envelope 1 9000 > drop/first
start pipe "$PROGRAM" $options
exec 3< pipe
wait_for 10 limit_is 9000
add_junk 1500
sleep 1
envelope 2 0 "" "$(seconds_from_now 6)" > drop/second
wait_for 2 limit_is 0
wait_for 7 limit_is 9000
began=$(date +%s%3N)
stop
[ $(($(date +%s%3N) - began)) -le 2000 ] || fail "the stop was slow"
limit_is 1500
[ "$(head -qn 1 outbox/*.ack | paste -sd ,)" = 'issue 1,issue 2,issue 1,fixed' ]
exec 3<&-

# A file takes every line, however fast they come.
rm drop/first drop/second limit
add_junk 50000
start whole "$PROGRAM" $options
wait_for 20 grep -q '"msg":"fallback"' whole
stop
[ "$(grep -c '"msg":"rejected"' whole)" = 50000 ] || fail "a file's log is incomplete"
if grep '"msg":"dropped"' whole; then exit 1; fi

# A reader that stalls and resumes gets each line, or else a count of it.
start pipe "$PROGRAM" $options
{ sleep 10; cat; } < pipe > resumed &
reader=$!
wait_for 30 grep -q '"msg":"fallback"' resumed
stop
wait $reader
total=$(awk -F '"count":"' '{ total += (NF > 1) ? $2 : 1 } END { print total }' resumed)
[ "$total" = "$(wc -l < whole)" ] || fail "$total lines are accounted for"
