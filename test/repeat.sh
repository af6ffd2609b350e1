#!/bin/sh
# Tests --repeat in the built program, $PROGRAM, with real files and real time, in an empty folder.
set -eu

wait_for() {
  for _ in $(seq 400); do
    if "$@"; then return; fi
    sleep 0.05
  done
  echo "still not true: $*"
  cat log
  exit 1
}

has_acknowledgements() { [ "$(ls outbox 2> /dev/null | grep -c '\.ack$')" -ge "$1" ]; }

mkdir drop
printf 'issue 1\nfrom 2000-01-01T00:00:00Z\nuntil 9999-01-01T00:00:00Z\nlimit 4000\nend\n' > drop/a
"$PROGRAM" --drop drop --control limit --outbox outbox --fixed-limit 1500 --repeat 1 2> log &
follower=$!
trap 'kill $follower 2> /dev/null || true' EXIT
wait_for has_acknowledgements 1
written=$(stat -c '%i %y' limit)
wait_for has_acknowledgements 4

# The control file was written once, and one line was logged.
[ "$(stat -c '%i %y' limit)" = "$written" ]
[ "$(wc -l < log)" = 1 ]

# Each has the same limit, and none is early.
earlier=0
for file in outbox/*.ack; do
  [ "$(sed 3d "$file")" = "$(printf 'issue 1\nlimit 4000\nend')" ]
  applied=$(date -d "$(sed -n 's/^applied //p' "$file")" +%s%6N)
  [ $((applied - earlier)) -ge 1000000 ]
  earlier=$applied
done

kill -TERM $follower
wait $follower
trap - EXIT
[ "$(cat limit)" = 1500 ]
[ "$(head -n 1 "$(ls outbox/*.ack | tail -n 1)")" = fixed ]
