#!/bin/sh
# Tests --repeat in the built program, $PROGRAM, with real files and real time, in an empty folder.
. "$(dirname "$0")/helpers.sh"

has_acknowledgements() { [ "$(ls outbox 2> /dev/null | grep -c '\.ack$')" -ge "$1" ]; }

mkdir drop
envelope 1 4000 > drop/a
start log "$PROGRAM" $options --repeat 1
wait_for 20 has_acknowledgements 1
written=$(stat -c '%i %y' limit)
wait_for 20 has_acknowledgements 4

# The control file was written once, and one line was logged.
[ "$(stat -c '%i %y' limit)" = "$written" ]
[ "$(wc -l < log)" = 1 ]

# Each has the same limit, and none is early.
earlier=0
for file in outbox/*.ack; do
  [ "$(sed 3d "$file")" = "$(printf 'issue 1\nlimit 4000\nend')" ]
  applied=$(date -d "$(sed -n 's/^applied //p' "$file")" +%s%6N)
  [ $((applied - earlier)) -ge 1000000 ]
  earlier=$applied
done

stop
limit_is 1500
[ "$(head -n 1 "$(ls outbox/*.ack | tail -n 1)")" = fixed ]
